.stage {
  display: grid;
  grid-template-rows: minmax(0, 1fr) auto;
  container-type: inline-size;
  border: 3px solid var(--outline);
  border-radius: 2rem;
  background: var(--card);
  overflow: hidden;
}

/* The chin keeps room for the answer to a guess, so that the teeth don't move under a finger. */
.face {
  min-height: 0;
  padding: 0.5rem 0 3rem;
  background: radial-gradient(ellipse at 50% 35%, #ffe590, var(--sunny) 65%, #ffbe45);
  overflow: hidden;
}

.desk {
  position: relative;
  display: flex;
  gap: 0.5rem 1.25rem;
  align-items: center;
  min-height: 6.75rem;
  padding: 0.5rem 1.25rem 0.5rem 0.75rem;
  border-top: 3px solid var(--outline);
}

.controls { display: flex; gap: 0.15rem; align-items: center; }

.play {
  width: 6.5rem;
  height: 3.25rem;
  border-radius: 2rem;
  font-size: 1.05rem;
  font-weight: 700;
}

.caption { flex: 1; }
.caption h2 { margin: 0; font-size: 1.15rem; }
.caption p { margin: 0.15rem 0 0; color: var(--muted-foreground); font-size: 0.9rem; line-height: 1.3; }
.votes { flex: 0 0 30%; }

.answer {
  position: absolute;
  inset: auto 0.5rem calc(100% + 0.45rem);
  width: fit-content;
  margin-inline: auto;
  padding: 0.25rem 0.75rem;
  border-radius: 1rem;
  background: var(--ink);
  color: white;
  font-size: clamp(1.15rem, 2.6cqi, 1.25rem);
  font-weight: 700;
  line-height: 1.2;
  text-align: center;
  text-wrap: balance;
}

/* The desk keeps its height from beat to beat, so that the buttons don't move under a finger. */
@container (width < 44rem) {
  .desk { flex-wrap: wrap; align-content: start; min-height: 9.25rem; padding-inline: 0.75rem; }
  .face { padding-bottom: 4.5rem; }
  .controls { height: 4.25rem; }
  .votes { flex-basis: 100%; }
}

@container (width < 30rem) {
  .desk {
    flex-flow: column;
    align-items: stretch;
    min-height: 15.5rem;
    padding: 0.75rem 1rem;
    text-align: center;
  }

  /* Here an answer has too many lines for the chin, so it goes under the buttons. */
  .face { padding-bottom: 0.5rem; }
  .answer { position: static; margin-bottom: 0.5rem; padding-block: 0.5rem; font-size: 1rem; }
  .controls { justify-content: center; gap: 0.75rem; height: auto; }
  .votes { flex: none; text-align: start; }
}

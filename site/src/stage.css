.stage {
  display: grid;
  grid-template-rows: minmax(0, 1fr) auto;
  container-type: inline-size;
  border: 3px solid var(--outline);
  border-radius: 2rem;
  background: var(--card);
  overflow: hidden;
}

.face {
  min-height: 0;
  padding: 0.5rem 0;
  background: radial-gradient(ellipse at 50% 35%, #ffe590, var(--sunny) 65%, #ffbe45);
  overflow: hidden;
}

.desk {
  display: flex;
  gap: 0.5rem 1.25rem;
  align-items: center;
  min-height: 6.75rem;
  padding: 0.5rem 1.25rem 0.5rem 0.75rem;
  border-top: 3px solid var(--outline);
}

.controls { display: flex; gap: 0.15rem; align-items: center; }

.play {
  width: 6.5rem;
  height: 3.25rem;
  border-radius: 2rem;
  font-size: 1.05rem;
  font-weight: 700;
}

.caption { flex: 1; }
.caption h2 { margin: 0; font-size: 1.15rem; }
.caption p { margin: 0.15rem 0 0; color: var(--muted-foreground); font-size: 0.9rem; line-height: 1.3; }
.votes { flex: 0 0 30%; }

/* The desk keeps its height from beat to beat, so that the buttons don't move under a finger. */
@container (width < 44rem) {
  .desk { flex-wrap: wrap; align-content: start; min-height: 9.25rem; padding-inline: 0.75rem; }
  .controls { height: 4.25rem; }
  .votes { flex-basis: 100%; }
}

@container (width < 30rem) {
  .desk {
    flex-flow: column;
    align-items: stretch;
    min-height: 15.5rem;
    padding: 0.75rem 1rem;
    text-align: center;
  }

  .controls { justify-content: center; gap: 0.75rem; height: auto; }
  .votes { flex: none; text-align: start; }
}

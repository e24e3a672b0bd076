@import "stet/look";

@palette { color: #c2255c; gray: warm }

:root {
  /* The drawings keep these colors in dark mode too. */
  --ink: #35183a;
  --sunny: #ffd35c;
  --color-a: #7cc8ff;
  --color-b: #ffa561;

  --paper: #fff6e6;
  --hollow: #f6e6c8;
  --outline: var(--ink);
  --uncertain: #7343c9;

  --radius: 14px;
  --font-size: 1rem;
  --font-sans: ui-rounded, "Nunito", "Varela Round", "Trebuchet MS", "Liberation Sans", sans-serif;
  --font-heading: var(--font-sans);
}

@media (prefers-color-scheme: dark) {
  :root {
    --paper: #1e1421;
    --card: #2a1d2e;
    --popover: #2a1d2e;
    --hollow: #171019;
    --outline: #6b566e;
    --uncertain: #c9adff;
  }
}

/* Everything grows on a classroom's big screen. */
html { font-size: clamp(100%, min(1.15vw, 2vh), 175%); }
html, body { background: var(--paper); }
main { max-width: 110rem; margin: 0 auto; padding: 0 clamp(0.75rem, 2vw, 2rem) 3rem; }
h1, h2, h3 { font-weight: 800; }

.theater { display: grid; grid-template-columns: minmax(0, 1fr); gap: 1rem; }
.show { display: grid; grid-template-columns: minmax(0, 1fr); gap: 0.6rem; }

@media (width >= 62rem) {
  .theater { grid-template-columns: minmax(0, 1fr) max(24rem, 37%); }
  .show { grid-template-rows: clamp(28rem, 100dvh - 12.75rem, 56rem); }

  /* The show sets the height, and a large class scrolls beside it. */
  .gallery { contain: size; }
}

/* A letter can have any number of marks and be any width, so whatever shows a name cuts it off. */
.name, .with-name, .toast > span {
  min-width: 0;
  margin-inline: -0.1em;
  padding-inline: 0.1em;
  overflow: clip;
  overflow-wrap: anywhere;
}

/* This leaves room for a real name's stacked marks. A normal line grows to suit a tall script. */
.name { display: block; padding-block: 0.35em 0.15em; line-height: normal; }

/* These lines are far enough apart for the marks that Name.in_sentence keeps. */
.with-name, .toast > span { margin-block: -0.3em; padding-block: 0.3em; line-height: 1.9; }

/* Whatever stands for tooth A or tooth B has its color, anywhere on the page. */
[data-letter="a"] { --enamel: var(--color-a); --on-enamel: var(--ink); }
[data-letter="b"] { --enamel: var(--color-b); --on-enamel: var(--ink); }

b.letter {
  display: inline-grid;
  flex: none;
  place-items: center;
  width: 1.4rem;
  height: 1.4rem;
  border: 2px solid var(--ink);
  border-radius: 50%;
  background: var(--enamel);
  color: var(--ink);
  font-size: 0.8rem;
  line-height: 1;
}

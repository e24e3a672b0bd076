.grin { display: block; width: 100%; height: 100%; overflow: visible; user-select: none; touch-action: manipulation; }

.cheek { fill: #ff9d6b; opacity: 0.6; }
.white { fill: white; stroke: var(--ink); stroke-width: 9; }
.pupil { fill: var(--ink); translate: var(--first) 22px; transition: translate 300ms; }
.glint { fill: white; }

.nose, .brow, .happy-eye {
  fill: none;
  stroke: var(--ink);
  stroke-width: 13;
  stroke-linecap: round;
}

.brow { transition: transform 300ms; }
.eyeball { transition: scale 300ms; }
.happy-eye { display: none; }

[data-mood="calm"] .pupil { translate: 0 6px; }
[data-mood="bracing"] .eyeball { scale: 1 0.8; }
[data-mood="bracing"] .brow { transform: translateY(12px); }
[data-mood="puzzled"] .brow { transform: translateY(-8px) rotate(-11deg); }
[data-mood="puzzled"] .right .brow { transform: translateY(8px) rotate(-5deg); }
[data-mood="surprised"] .eyeball { scale: 1.08; }
[data-mood="surprised"] .brow { transform: translateY(-14px); }
[data-mood="pleased"] .eyeball { display: none; }
[data-mood="pleased"] .happy-eye { display: inline; }

text { font-weight: 800; text-anchor: middle; dominant-baseline: central; }
.letter { fill: var(--ink); font-size: 46px; }
.unknown { fill: #8d7590; font-size: 36px; }

.socket { --turn: 1; outline: none; -webkit-tap-highlight-color: transparent; }
.socket.left { --turn: -1; }
.loose:not([data-letter]) { --enamel: #ffeaa6; }
.gone .falling { opacity: 0; pointer-events: none; }

/* This stays in a tooth's place. It shows the focus, and takes a press while the tooth flies home. */
.reach { fill: transparent; stroke-width: 26; stroke-linejoin: round; }
.socket:focus-visible .reach { stroke: var(--sunny); }
.socket[aria-disabled="false"] { cursor: pointer; }

/* The look would fade a gap, and every tooth while the show plays. */
.socket[aria-disabled="true"] { opacity: 1; cursor: default; }

@media (hover: hover) {
  .socket[aria-disabled="false"]:not([data-letter]):hover { --enamel: #ffd0de; }
}

@media (prefers-reduced-motion: no-preference) {
  [data-mood="calm"] .eyeball { animation: blink 4.5s infinite; }
  [data-mood="puzzled"] .pupil { animation: glance 1.4s infinite; }

  /* A and B take turns, in time with the eyes. */
  .loose .wobbling { animation: wobble 700ms infinite; }
  .loose[data-letter="a"] .wobbling { animation: take-turn 1.4s infinite; }
  .loose[data-letter="b"] .wobbling { animation: take-turn 1.4s -700ms infinite; }

  /* A tooth hops up before it drops, and flies home when the show goes back. */
  .falling { transition: translate 450ms ease-out, rotate 450ms, scale 450ms, opacity 150ms; }

  .gone .falling {
    translate: calc(var(--turn) * 70px) 520px;
    rotate: calc(var(--turn) * 260deg);
    scale: 1.5;
    transition:
      translate 1.1s cubic-bezier(0.45, -0.55, 0.8, 0.5),
      rotate 1.1s ease-in,
      scale 400ms,
      opacity 150ms 950ms;
  }
}

@keyframes blink {
  0%, 94%, 100% { scale: 1; }
  97% { scale: 1 0.1; }
}

@keyframes glance {
  0%, 40%, 100% { translate: var(--first) 22px; }
  50%, 90% { translate: var(--second) 22px; }
}

@keyframes wobble {
  0%, 100% { rotate: 0deg; }
  15%, 65% { rotate: -10deg; scale: 1.08; }
  40%, 88% { rotate: 10deg; scale: 1.08; }
}

@keyframes take-turn {
  0%, 50%, 100% { rotate: 0deg; scale: 1; }
  10%, 30% { rotate: -12deg; scale: 1.14; }
  20%, 40% { rotate: 12deg; scale: 1.14; }
}

.lips { stroke: var(--ink); stroke-width: 76; stroke-linejoin: round; }
.gums { stroke: #ff7d92; stroke-width: 58; stroke-linejoin: round; }
.throat { fill: #46122f; }
.tongue { fill: #c93a5e; }

.crown {
  fill: var(--enamel, #fffdf6);
  stroke: var(--ink);
  stroke-width: 5;
  stroke-linejoin: round;
  transition: fill 200ms;
}

.marker circle { fill: var(--enamel, #7a2a52); }
.marker.uncertain circle { stroke: var(--sunny); stroke-width: 4; stroke-dasharray: 8 7; }

.marker text {
  fill: var(--on-enamel, white);
  font-size: 32px;
  font-weight: 800;
  text-anchor: middle;
  dominant-baseline: central;
}

.marker.uncertain text { font-size: 25px; }

.smile { display: block; width: 100%; }
.smile .crown { stroke-width: 9; }
.smile .tongue { display: none; }
.face { fill: var(--skin); stroke: var(--ink); stroke-width: 20; }
.hair { fill: var(--hair); stroke: var(--ink); stroke-width: 20; stroke-linejoin: round; }
.eye { fill: var(--ink); }

[data-color="0"] { --skin: #ffd76a; --hair: #e9833a; }
[data-color="1"] { --skin: #9fe3c5; --hair: #2c9c7d; }
[data-color="2"] { --skin: #cdb8ff; --hair: #7a5bd6; }
[data-color="3"] { --skin: #a8dcff; --hair: #3f86d4; }
[data-color="4"] { --skin: #ffc2dc; --hair: #d6518f; }
[data-color="5"] { --skin: #cfe88a; --hair: #6a9c2f; }
[data-color="6"] { --skin: #ffbd8f; --hair: #c9562e; }

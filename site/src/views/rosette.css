svg { display: block; width: 100%; height: auto; filter: drop-shadow(0 2px 4px rgb(0 0 0 / 0.5)); }
.tails { fill: color-mix(in srgb, var(--ribbon) 75%, black); }
.petal { fill: var(--ribbon); stroke: rgb(0 0 0 / 0.25); stroke-width: 0.8; }
text { fill: #3a2410; font: 700 16px var(--font-heading); }

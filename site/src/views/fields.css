pattern path { fill: none; stroke: #ffffff38; stroke-width: 0.07; stroke-linecap: round; }
.crop-0 { fill: #4f8f45; }
.crop-1 { fill: #a39434; }
.crop-2 { fill: #357d62; }
.crop-3 { fill: #7c9c3b; }
.crop-4 { fill: #2f6d3c; }
.true-field { stroke: #17301c; stroke-width: 0.08; stroke-linejoin: round; animation: appear 0.9s backwards; }
.lost-ground { fill: #e0402b; animation: appear 0.5s 1.2s backwards; }

.staked-field {
  fill: none;
  stroke: #fff;
  stroke-width: 0.06;
  stroke-linejoin: round;
  stroke-dasharray: 1;
  animation: string 1s 0.4s backwards;
}

/* It's wider than her own line, so that both show where they agree. */
.rival-fields {
  fill: none;
  stroke: var(--rival);
  stroke-width: calc(0.14px * var(--figure-scale));
  stroke-dasharray: 0.25 0.35;
  animation: appear 0.5s 1.2s backwards;
}

.villager { animation: appear 0.4s 1.3s backwards; }
.villager rect { fill: var(--papyrus); }
text { fill: var(--ink); font-size: 14px; text-anchor: middle; }
.name { font-weight: 700; }
.cheering { animation: cheer 0.35s 1.5s 10 alternate ease-out; }
.shaking { animation: shake 0.09s 1.5s 24 alternate; }

@keyframes appear { from { opacity: 0; } }
@keyframes string { from { stroke-dashoffset: 1; } }
@keyframes cheer { to { translate: 0 -10px; } }
@keyframes shake { from { rotate: -8deg; } to { rotate: 8deg; } }

/* A small map has room for faces alone, and the papyrus has the rest. */
@container (max-width: 560px) {
  .villager rect, .villager text { display: none; }
}

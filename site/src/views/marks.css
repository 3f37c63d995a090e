path { fill: none; stroke-linecap: round; }
.furrow { stroke: #24150c; stroke-width: 0.2; opacity: 0.55; }
.groove { stroke: var(--measure); stroke-width: 0.09; }
.reach { fill: none; stroke: #fff7; stroke-width: 0.05; stroke-dasharray: 0.08 0.22; }
.boundaries { stroke: #fff4dc; stroke-width: 0.035; opacity: 0.4; }
.rope-shadow { stroke: #0004; stroke-width: 0.09; }
.rope { stroke: var(--flax); stroke-width: 0.1; }
.twist { stroke: #a8844a; stroke-width: 0.1; stroke-dasharray: 0.04 0.12; stroke-linecap: butt; }
.rope-knot { fill: var(--flax); stroke: #7a5a2b; stroke-width: 0.035; }
.disc { fill: var(--measure); stroke: var(--ink); stroke-width: 1.5; }
text { fill: var(--number, var(--ink)); font: 700 14px sans-serif; letter-spacing: -0.5px; text-anchor: middle; }

.crossing circle { fill: none; stroke: #fff; stroke-width: 2; animation: glint 1.2s ease-out infinite; }

@keyframes glint {
  from { scale: 0.4; }
  70% { opacity: 0.9; }
  to { scale: 1.3; opacity: 0; }
}

@container (max-width: 560px) {
  .groove { stroke-width: 0.16; }
  .reach, .boundaries { stroke-width: 0.09; }
}

div { display: grid; place-items: end center; }
svg, p { grid-area: 1 / 1; }
svg { width: 240px; }
p { padding-bottom: 8px; font-variant-numeric: tabular-nums; }
.sky { fill: #1d5c8f14; stroke: var(--faded-ink); stroke-dasharray: 2 5; }
.horizon { stroke: var(--faded-ink); stroke-width: 4; }
circle { fill: #d8452a; stroke: var(--gold); stroke-width: 3; }

@media (max-height: 720px) {
  svg { display: none; }
}

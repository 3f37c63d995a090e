table { width: 100%; font-variant: no-contextual; }
th, td { padding: 0 8px; border: 0; color: var(--ink); font-size: 15px; line-height: 20px; vertical-align: middle; }
th { font-weight: 700; }
:is(th, td):not(:first-child) { font-variant-numeric: tabular-nums; text-align: end; }
tbody tr:nth-child(odd) { background: #fff5; }

.shadow { fill: #0005; }
.stone { fill: #e9e0cb; stroke: #7d6f58; stroke-width: 1.5; }
.sign { fill: none; stroke: var(--ochre); stroke-width: 2.2; stroke-linecap: round; stroke-linejoin: round; }
.stake { fill: #e5bd7c; stroke: #6d4325; }
.pennant { fill: #c23e22; }
text { fill: #fff; font: 700 14px sans-serif; text-anchor: middle; }

.scarabs { display: inline-flex; justify-content: center; gap: 2px; }
svg { width: var(--scarab-size, 14px); height: var(--scarab-size, 14px); color: #8886; fill: currentColor; }
.earned { color: var(--scarab, var(--lapis)); }
.legs { fill: none; stroke: currentColor; stroke-width: 1.4; stroke-linecap: round; stroke-linejoin: round; }
.shining { color: #e8981c; }
.rays { fill: none; stroke: currentColor; stroke-width: 4; stroke-dasharray: 1 2; }

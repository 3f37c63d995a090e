.scenery { position: absolute; inset: 0; width: 100%; will-change: transform; }
.sand { fill: #e2bf7f; }
.damp { fill: none; stroke: #b48d57; stroke-width: 0.4; }
.river { fill: #1f6f96; }
.ripple { fill: none; stroke: #154f75; stroke-width: 0.07; stroke-linecap: square; }
.shallows { fill: none; stroke: #8fd0cf; stroke-width: 0.16; opacity: 0.7; }
.stem { stroke: #69ab62; stroke-width: 2; }
.umbel { fill: #84c46f; stroke: #2c6b46; }
.shade { fill: #0002; }
.trunk { fill: none; stroke: #86562e; stroke-width: 5; stroke-dasharray: 5 1; }
.frond { fill: var(--malachite); stroke: #245c3c; }
.sunlit { fill: #fbf0d2; }
.shaded { fill: #b98d4f; }
.timber { fill: #6d4325; }
.hull { fill: #dcae55; stroke: #6d4325; stroke-width: 1.5; }

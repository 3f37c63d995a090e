path, polyline { stroke-linecap: round; stroke-linejoin: round; }
.footing { fill: #0004; stroke: #fff9; }
.dress { fill: #fffaf0; }
.sash { fill: none; stroke: #d8452a; stroke-width: 2.5; }
.limb { fill: none; stroke: #dd9653; stroke-width: 3.4; }
.face { fill: #dd9653; }
.hair { fill: #0d0f1c; }
.headband { stroke: var(--gold); stroke-width: 2; }
.trail { fill: none; stroke: #1d110a; stroke-width: 0.22; opacity: 0.16; }
.splash { fill: #a47a52; }

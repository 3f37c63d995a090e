.medal { fill: var(--mood); stroke: #fff; stroke-width: 1.5; }
.wig { fill: #16141f; }
.person-1 .wig { fill: #fffaf0; }
.person-2 .wig { fill: #4b2514; }
.head { fill: #dd9f60; }
.mood-angry .head { fill: #dd8453; }
.mood-furious .head { fill: #dc6245; }
.band { stroke: var(--gold); stroke-width: 3; }
.person-1 .band { stroke: var(--lapis); }
.person-2 .band { stroke: #5fe0d0; }
.person-3 .band { stroke: #d8452a; }
.eye { fill: #fff; stroke: #000; stroke-width: 0.9; }
.line { fill: none; stroke: var(--ink); stroke-width: 1.5; stroke-linecap: round; stroke-linejoin: round; }
.mood-delighted .mouth { fill: #fff; }
.mood-furious .mouth { fill: var(--ink); }

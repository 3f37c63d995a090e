.medal { fill: var(--mood); stroke: #fff; stroke-width: 1.5; }
.wig { fill: #16141f; }
.look-white_and_blue .wig { fill: #fffaf0; }
.look-brown_and_turquoise .wig { fill: #4b2514; }
.head { fill: #dd9f60; }
.mood-angry .head { fill: #dd8453; }
.mood-furious .head { fill: #dc6245; }
.band { stroke: var(--gold); stroke-width: 3; }
.look-white_and_blue .band { stroke: var(--lapis); }
.look-brown_and_turquoise .band { stroke: #5fe0d0; }
.look-black_and_red .band { stroke: #d8452a; }
.eye { fill: #fff; stroke: #000; stroke-width: 0.9; }
.line { fill: none; stroke: var(--ink); stroke-width: 1.5; stroke-linecap: round; stroke-linejoin: round; }
.mood-delighted .mouth { fill: #fff; }
.mood-furious .mouth { fill: var(--ink); }

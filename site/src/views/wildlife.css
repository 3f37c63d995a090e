path { stroke-linecap: round; stroke-linejoin: round; }
.water { fill: #2f86b08c; stroke: #20150e55; stroke-width: 0.09; }
.gleam { stroke: #fff5; stroke-width: 0.025; }
.shadow { fill: #0004; }
.legs { stroke: #359fb0; stroke-width: 11; }
.legs.far { stroke: #21707f; }
.hide { fill: #41b4c4; stroke: #174e5a; stroke-width: 1.2; }
.ink { fill: none; stroke: #123a45; stroke-width: 1.8; }

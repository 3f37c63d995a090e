@import "stet/look";

@palette { color: #1d5c8f; gray: warm }

/* The pigments of a tomb painting. Each view's own styles are beside it, in src/views. */
:root {
  --night: #12222e;
  --papyrus: #f3e4bf;
  --ink: #2b1c12;
  --faded-ink: #6b543a;
  --ochre: #a5371e;
  --gold: #f0b940;
  --lapis: #1d5c8f;
  --malachite: #3f8f5f;
  --flax: #f1dca6;
  --rival: #3fdcff;
  --skin: #c9803f;
  --font-sans: "Iowan Old Style", "Palatino Linotype", Palatino, Georgia, "Liberation Serif", serif;
  --font-heading: var(--font-sans);
  --font-size: 17px;
  --radius: 6px;
}

body { background: var(--night); }
dialog { background: var(--papyrus); color: var(--ink); }

/* A recorded distance has the same color in the record, on its post and in its groove. */
.measure-0 { --measure: #ffc94d; }
.measure-1 { --measure: #5fe0d0; }
.measure-2 { --measure: #ff9db5; }

.mood-delighted { --mood: #8fd6a0; }
.mood-content { --mood: #b5d9e8; }
.mood-grumbling { --mood: #f2d479; }
.mood-angry { --mood: #f2a05c; }
.mood-furious { --mood: #8e1d12; }

/* The Board sets this, since the rope has to follow her hands. */
.figure { scale: var(--figure-scale); }

@media (prefers-reduced-motion: reduce) {
  * { animation: none !important; }
}

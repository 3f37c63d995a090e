.frame { position: relative; overflow: hidden; border-radius: 8px; box-shadow: 0 8px 30px #0007; }
.frame:has(#map:focus-visible) { outline: 1px solid #f0b94088; outline-offset: 2px; }

.dusk { position: absolute; inset: 0; background: #1b164f; opacity: 0; transition: opacity 3s; }
.dusk.fallen { opacity: 0.4; }

#map {
  position: relative;
  display: block;
  width: 100%;
  outline: none;
  cursor: crosshair;
  touch-action: none;
  user-select: none;
}

/* A press lands on a post or on the map itself, whatever else is drawn there. */
#map > :global(*) { pointer-events: none; }
#map > .post { pointer-events: auto; cursor: pointer; }
.halo { fill: #fff; opacity: 0; }
.post:hover .halo { opacity: 0.15; }
.post .figure { animation: plant 0.2s ease-in; }
.count { --measure: #12222e; --number: #fff; }
.count.locked { --measure: #fff; --number: var(--ink); }

@keyframes plant {
  from { translate: 0 -30px; opacity: 0; }
}

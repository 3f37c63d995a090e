.frame { position: relative; overflow: hidden; border-radius: 8px; box-shadow: 0 8px 30px #0007; }
.frame:has(#map:focus-visible) { outline: 1px solid #f0b94088; outline-offset: 2px; }

#map {
  position: relative;
  display: block;
  width: 100%;
  outline: none;
  cursor: crosshair;
  touch-action: none;
  user-select: none;
}

.post { cursor: pointer; }
.post .figure { animation: plant 0.2s ease-in; }
.distance { pointer-events: none; }
.count { --measure: #12222e; --number: #fff; }
.count.locked { --measure: #fff; --number: var(--ink); }

@keyframes plant {
  from { translate: 0 -30px; opacity: 0; }
}

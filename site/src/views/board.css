.frame { position: relative; overflow: hidden; border-radius: 8px; box-shadow: 0 8px 30px #0007; }
.frame:has(#map:focus-visible) { outline: 1px solid #f0b94088; outline-offset: 2px; }

#map {
  position: relative;
  display: block;
  width: 100%;
  outline: none;
  cursor: crosshair;
  touch-action: none;
  user-select: none;
}

.post { cursor: pointer; }

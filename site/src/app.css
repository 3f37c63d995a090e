/* The map is as large as it can be while the header and the controls still fit in the window. */
.game {
  display: grid;
  grid-template-columns: minmax(0, max(26rem, (100dvh - 196px) * 32 / 21)) 320px;
  gap: 10px 16px;
  place-content: center;
  min-height: 100dvh;
  padding: 10px 16px;
  background: radial-gradient(circle at 40% 30%, #1c3547, var(--night) 75%);
  color: var(--papyrus);
}

header { grid-column: 1 / -1; display: flex; flex-wrap: wrap; align-items: center; gap: 4px; }
h1 { margin: 0 auto 0 0; color: var(--gold); font-size: 26px; letter-spacing: 0.1em; text-transform: uppercase; }
h1 span { color: var(--papyrus); font-size: 0.8em; font-style: italic; font-weight: 400; letter-spacing: 0.02em; text-transform: none; }
main { display: grid; gap: 8px; align-content: start; container-type: inline-size; }

@media (max-width: 860px) {
  .game { grid-template-columns: minmax(0, 1fr); align-content: start; padding: 8px; }
  h1 { font-size: 16px; letter-spacing: 0.04em; }
}

/* The map is as large as it can be while the header and the controls still fit in the window. */
.game {
  display: grid;
  grid-template-columns: minmax(0, max(24rem, (100dvh - 136px) * 32 / 21)) clamp(270px, 26vw, 330px);
  gap: 10px 16px;
  place-content: center;
  min-height: 100dvh;
  padding: 10px 16px;
  background: radial-gradient(circle at 40% 30%, #1c3547, var(--night) 75%);
  color: var(--papyrus);
}

header { grid-column: 1 / -1; display: flex; flex-wrap: wrap; align-items: center; gap: 4px; }
h1 { margin: 0 auto 0 0; color: var(--gold); font-size: clamp(16px, 2.1vw, 28px); letter-spacing: 0.1em; text-transform: uppercase; }
h1 span { color: var(--papyrus); font-size: 0.8em; font-style: italic; font-weight: 400; letter-spacing: 0.02em; text-transform: none; }
.sound { padding: 8px; background: none; color: var(--papyrus); font-size: 20px; line-height: 0; }
.stage { display: grid; gap: 8px; align-content: start; container-type: inline-size; }

/* A sheet of papyrus, with a painted border along its top. */
aside {
  display: flex;
  flex-direction: column;
  gap: 12px;
  padding: 26px 18px 16px;
  border-radius: 8px;
  background:
    repeating-linear-gradient(90deg, var(--lapis) 0 16px, var(--gold) 0 20px, var(--ochre) 0 36px, var(--gold) 0 40px, var(--malachite) 0 56px, var(--gold) 0 60px) top / 100% 10px no-repeat local,
    repeating-linear-gradient(#0000 0 5px, #a57c3a12 5px 7px, #0000 7px 11px, #a57c3a0d 11px 12px),
    repeating-linear-gradient(90deg, #0000 0 23px, #a57c3a10 23px 41px),
    var(--papyrus);
  box-shadow: inset 0 0 36px #a57c3a55;
  color: var(--ink);
}

aside :global(h2) { margin: 0; color: var(--ochre); font-size: 25px; }
aside :global(p) { margin: 0; }
aside :global(hgroup p) { color: var(--faded-ink); font-style: italic; }

/* Beside the map, the papyrus scrolls and doesn't push the map about. */
@media (min-width: 701px) and (min-height: 591px) and (orientation: landscape) {
  aside { contain: size; overflow-y: auto; }
}

/* In a small window the controls take two rows, and the map leaves room for those. */
@media (max-width: 700px), (max-height: 590px), (orientation: portrait) {
  .game { --map-width: calc((100dvh - 134px) * 32 / 21); grid-template-columns: minmax(0, 1fr); align-content: start; padding: 8px; }
  .stage { max-width: var(--map-width); margin-inline: auto; }
}

/* On its side, a phone has no room above the map. So the rest goes beside it, and scrolls past. */
@media (min-width: 560px) and (orientation: landscape) and ((max-width: 700px) or (max-height: 590px)) {
  .game { grid-template: auto 1fr / minmax(0, var(--map-width)) clamp(252px, 36vw, 330px); align-content: stretch; gap: 8px; }
  main { position: sticky; top: 8px; grid-area: 1 / 1 / 3; align-self: start; }
  header { grid-column: 2; }
  h1 { font-size: 14px; letter-spacing: 0.04em; }
}

/* In a short window the papyrus is written smaller, so that the advice and the race are in view. */
@media (min-width: 560px) and (orientation: landscape) and (max-height: 590px) {
  header { row-gap: 0; }
  .sound { padding-block: 4px; }
  aside { gap: 5px; padding: 14px 8px 10px; }
  aside :global(h2) { font-size: 19px; }
}

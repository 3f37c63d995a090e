ol { display: grid; gap: 6px; margin: 0; padding-left: 22px; }
li::marker { color: var(--ochre); font-weight: 700; }
button { flex: none; height: 52px; font-size: 21px; font-weight: 700; }
.damaged { padding: 8px 12px; border-radius: 6px; background: var(--ochre); color: #fff; line-height: 1.3; }
section { display: grid; gap: 8px; margin-top: auto; }
section p { color: var(--faded-ink); font-style: italic; }

/* The button has the focus, so if it were any lower, a phone would scroll past the map to it. */
@media (orientation: portrait), (max-width: 700px), (max-height: 520px) {
  button, .damaged { order: -1; }
}

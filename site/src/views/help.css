dl { display: grid; grid-template-columns: auto 1fr; gap: 4px 12px; margin: auto 0 0; padding-top: 10px; border-top: 1px solid #6b543a55; font-size: 15px; line-height: 1.3; }
dt { color: var(--ink); font-weight: 700; }
dd { margin: 0; color: var(--faded-ink); }
kbd { background: #fff9; color: var(--ink); font: 700 12px sans-serif; }
.keys-only { display: contents; }

@media (hover: none) {
  .keys-only, span { display: none; }
}

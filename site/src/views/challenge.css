section { flex: none; font-size: 15px; }
div { display: flex; flex-wrap: wrap; gap: 8px; }
button { flex: auto; height: 44px; padding: 0 6px; font-size: 16px; }
p:not(:empty) { padding-top: 6px; }
textarea { display: block; width: 100%; min-height: 0; max-height: 4.6em; padding: 4px 8px; background: #fff9; color: var(--ink); font: 13px/1.3 monospace; resize: none; scroll-margin: 8px; word-break: break-all; }

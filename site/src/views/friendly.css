.friendly { padding: 8px 12px; border-left: 4px solid var(--lapis); background: #1d5c8f14; line-height: 1.35; }

.friendly { padding: 8px 12px; border-left: 4px solid var(--lapis); background: #1d5c8f14; font-size: 15px; font-variant-numeric: tabular-nums; line-height: 1.35; }
.winner { display: block; font-size: 17px; }

@media (min-width: 560px) and (orientation: landscape) and (max-height: 590px) {
  .friendly { padding: 3px 2px 3px 6px; font-size: 13px; line-height: 1.2; }
}

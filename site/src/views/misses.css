.misses :global(*) { border: 0; border-radius: 0; background: none; box-shadow: none; }
.misses :global(:is(th, td)) { height: auto; padding: 0 8px; color: var(--ink); font-size: 15px; line-height: 20px; white-space: normal; }
.misses :global(th) { font-weight: 700; }
.misses :global(tbody tr:nth-child(odd)) { background: #fff5; }

/* The table's box comes with margins that reach 10 pixels beyond whatever holds it. */
.misses > :global(*) { margin-inline: 0; padding-inline: 0; }

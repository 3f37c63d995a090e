.measures { display: grid; gap: 6px; margin: 0; padding: 0; list-style: none; }
li { display: flex; align-items: center; gap: 10px; padding: 4px 12px 4px 4px; border-radius: 8px; background: #fff5; }
li.hooked { background: #fffc; outline: 2px solid var(--ink); }
li span { flex: 1; line-height: 1.15; }
strong { display: block; font-size: 22px; }
.emblem { width: 48px; height: 48px; border-radius: 5px; background: var(--measure); }
.advice { flex: none; min-height: 5em; padding: 8px 12px; border-left: 4px solid var(--ochre); background: #a5371e12; line-height: 1.35; }

@media (min-width: 560px) and (orientation: landscape) and (max-height: 590px) {
  hgroup p { display: none; }
  .measures { gap: 2px; }
  li { gap: 6px; padding: 1px 6px 1px 1px; font-size: 14px; }
  strong { display: inline; font-size: 15px; }
  .emblem { width: 22px; height: 22px; }
  .advice { min-height: 4.4em; padding: 3px 2px 3px 6px; font-size: 14px; line-height: 1.2; }
}

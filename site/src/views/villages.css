nav { --scarab: #5fe0d0; display: flex; gap: 4px; }
nav button { display: grid; flex: 1; justify-items: center; gap: 0; padding: 2px 10px 5px; border-radius: 6px; color: var(--papyrus); font-size: 16px; line-height: 1.3; }
nav button:hover, nav [aria-current="true"] { background: #ffffff1a; }
nav [aria-current="true"] { box-shadow: inset 0 -2px var(--gold); }
footer { display: flex; flex-wrap: wrap; gap: 8px; }
footer button { flex: 1; height: 44px; padding: 0 6px; font-size: 17px; }

@media (max-width: 700px), (max-height: 590px), (orientation: portrait) {
  nav { order: 1; width: 100%; container-type: inline-size; }
  nav button { --scarab-size: min(14px, 3.8cqw); padding-inline: 0; font-size: min(16px, 5.4cqw); }
}

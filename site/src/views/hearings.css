hgroup { --scarab-size: 40px; outline: none; text-align: center; }
.total, .time { font-size: 16px; line-height: 1.3; }
.flood { font-size: 15px; line-height: 1; text-align: center; }
.findings { display: grid; flex: 1; gap: 10px; align-content: start; min-height: 6em; padding: 8px 0; border-block: 1px solid #6b543a55; overflow-y: auto; }
ul { display: grid; gap: 10px; margin: 0; padding: 0; list-style: none; }
li { display: grid; grid-template-columns: 46px 1fr; gap: 10px; align-items: start; }
li div { display: grid; font-size: 16px; line-height: 1.2; }
q { font-style: italic; }
small { color: var(--faded-ink); font-size: 14px; }

.legend { display: flex; flex-wrap: wrap; gap: 0 24px; place-content: center; min-height: 54px; margin: 0; border-radius: 6px; background: #0b161f; }
.legend span::before { content: ""; display: inline-block; width: 22px; height: 14px; margin-right: 8px; vertical-align: middle; }
.legend .true::before { background: #4f8f45; }
.legend .staked::before { height: 2px; background: #fff; }
.legend .rival::before { height: 0; border-top: 3px dashed var(--rival); }
.legend .lost::before { background: #e0402b; }

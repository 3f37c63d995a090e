.dock { display: grid; grid-template: "work gauge drop pull back" 54px / 104px minmax(0, 1fr) 128px 46px 46px; gap: 8px; }
.dock[hidden] { display: none; }

.work, .drop, .pull, .back {
  display: grid;
  place-content: center;
  gap: 0;
  height: auto;
  padding: 0;
  border: 0;
  background: var(--flax);
  box-shadow: inset 0 -3px #0003;
  color: var(--ink);
  font-size: 18px;
  font-weight: 700;
  line-height: 1.15;
}

.work { grid-area: work; }
.drop { grid-area: drop; background: #b93a1f; color: #fff; }
.pull { grid-area: pull; }
.back { grid-area: back; }
.pull, .back { background: #34546a; color: #fff; }
kbd { all: unset; font: 11px sans-serif; opacity: 0.85; }

.gauge { grid-area: gauge; display: flex; padding: 0 8px; border-radius: 6px; background: #0b161f; }

.knot {
  --strand: #3a4650;
  flex: 1;
  min-width: 0;
  height: auto;
  padding: 0;
  border: 0;
  border-radius: 0;
  background: repeating-linear-gradient(60deg, var(--strand) 0 4px, color-mix(in srgb, var(--strand), #000 40%) 4px 6px) center / 100% 6px no-repeat;
  box-shadow: none;
  color: #cfd8dd;
  opacity: 1;
}

.knot span { flex: none; width: 24px; border-radius: 50%; background: var(--strand); font: 700 12px/24px sans-serif; transition: scale 0.1s; }
.knot.out { --strand: var(--flax); color: var(--ink); }
.knot.recorded span { outline: 3px solid var(--measure); outline-offset: 2px; }
.knot[aria-pressed="true"] span { scale: 1.3; background: #fff; }

@media (hover: none) {
  kbd { display: none; }
}

@container (max-width: 734px) {
  .knot span { width: 20px; font-size: 11px; line-height: 20px; }
}

@container (max-width: 680px) {
  .dock { grid-template: "gauge gauge gauge gauge" 48px "work drop pull back" 54px / 1fr 1fr 54px 54px; }
}

/* In the narrowest windows, this leaves "Call farmers" the room that it needs. */
@container (max-width: 380px) {
  .dock { grid-template-columns: 1fr 116px 44px 44px; column-gap: 6px; }
}

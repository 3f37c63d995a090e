.closeup {
  position: absolute;
  bottom: 3%;
  left: 2%;
  width: max(19%, 104px);
  aspect-ratio: 1;
  border: 3px solid var(--gold);
  border-radius: 50%;
  background: #33231a;
  box-shadow: 0 4px 16px #0008;
  pointer-events: none;
  animation: open 0.2s;
}

.east { right: 2%; left: auto; }
path { fill: none; stroke: var(--measure); stroke-width: 0.05; stroke-linecap: round; }
.feet { fill: #fff2; stroke: #fff; stroke-width: 0.025; }
.tip { fill: #fff; }

@keyframes open { from { scale: 0.6; opacity: 0; } }

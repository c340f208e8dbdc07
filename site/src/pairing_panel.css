.letter { display: grid; gap: 0.3rem }

.letter p {
  display: flex;
  align-items: baseline;
  justify-content: space-between;
  font-size: 0.9rem;
}

.letter b { margin-right: 0.15rem; color: var(--side); font: 600 1.35rem/1 var(--font-heading) }
.letter:is(.is-weak, .is-out-of-place) p { color: var(--weak) }
.figure { font-variant-numeric: tabular-nums }

.gauge { position: relative; height: 5px; border-radius: 3px; background: var(--rule) }
.gauge div { height: 100%; border-radius: 3px; background: var(--side); transition: width 0.15s }
.is-weak .gauge div { background: #dd9320 }

/* This notch is at the score that a clear letter needs. */
.gauge span {
  position: absolute;
  inset-block: -2px;
  width: 2px;
  background: var(--muted-foreground);
}

.forms { display: flex; gap: 0.3rem; margin: 0.15rem 0 0.3rem }

.forms button {
  width: 2.6rem;
  padding: 0.1rem;
  border-radius: 8px;
  background: var(--paper);
  box-shadow: inset 0 0 0 1px var(--rule);
  color: var(--muted-foreground);
}

.forms button[aria-pressed="true"] { box-shadow: inset 0 0 0 1.5px var(--side); color: var(--side) }
.forms svg { display: block; width: 100%; height: auto }

.forms path {
  fill: none;
  stroke: currentColor;
  stroke-width: 120;
  stroke-linecap: round;
  stroke-linejoin: round;
}

.actions { display: grid; grid-template-columns: 1fr 1fr; gap: 0.4rem }

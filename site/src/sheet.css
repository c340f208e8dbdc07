.sheet {
  overflow: hidden;
  border-radius: 12px;
  background: var(--paper);
  box-shadow: 0 1px 2px #0002, 0 6px 18px -10px #0004;
  user-select: none;
}

header {
  display: flex;
  align-items: baseline;
  justify-content: space-between;
  gap: 0.5rem;
  height: 1.7rem;
  padding: 0.4rem 0.9rem 0;
  white-space: nowrap;
}

h2 { margin: 0; color: var(--muted-foreground); font: 0.8rem var(--font-sans) }
h2 b { color: var(--side); font: italic 600 1.15rem var(--font-heading) }

.hint {
  margin: 0;
  overflow: hidden;
  text-overflow: ellipsis;
  color: var(--side);
  font: italic 1rem var(--font-heading);
}

.paper { display: block; width: 100%; cursor: crosshair; touch-action: none }

.ruling path { stroke: var(--rule); vector-effect: non-scaling-stroke }
.ruling .edge { stroke-dasharray: 2 5 }

.guide {
  fill: none;
  stroke-width: 130;
  stroke-linecap: round;
  stroke-linejoin: round;
  opacity: 0.17;
}

.guide.inverted { stroke-width: 22; stroke-dasharray: 1 48; opacity: 0.8 }
.guide.of-upright { stroke: var(--upright) }
.guide.of-turned { stroke: var(--turned) }

.grabbed {
  fill: none;
  stroke: var(--held);
  stroke-width: 250;
  stroke-linecap: round;
  stroke-linejoin: round;
  stroke-opacity: 0.45;
}

.held { fill: none; stroke: var(--held) }
.held .shackle { stroke-width: 2.5 }
.held .lock { fill: var(--held); stroke-width: 2; stroke-linejoin: round }

.pen { pointer-events: none }
.pen circle { fill: none; stroke: var(--side); stroke-width: 14 }
.pen .eraser { fill: var(--paper); fill-opacity: 0.6 }
.pen .trim { stroke-dasharray: 36 21.6 }
.pen .holder { fill: var(--side) }
.pen .steel { fill: #e6c87a; stroke: #6b5420; stroke-width: 10; stroke-linejoin: round }

.as-drawn { fill: none; stroke: var(--ink); stroke-width: 12; stroke-linecap: round; opacity: 0.35 }

.scores { --room: 2.6rem; display: flex; flex-wrap: wrap; padding-bottom: 0.4rem }

.score {
  display: flex;
  flex-basis: 0;
  flex-wrap: wrap;
  align-items: baseline;
  justify-content: center;
  gap: 0 0.1rem;

  /* If one row can't give every score its room, this jumps to its limit, and makes two even rows. */
  min-width: clamp(var(--room), (var(--count) * var(--room) - 100%) * 999, 99% / var(--half));
  padding: 0.05rem 0;
  overflow: hidden;
  border-radius: 8px;
  background: none;
  color: var(--muted-foreground);
  font-size: 0.78rem;
  font-variant-numeric: tabular-nums;
}

/* Any score takes the same room. If one wrapped as it changed, the paper would move under the pen. */
.score span { flex: none; width: 2.3rem; text-align: center }

.score b { color: var(--side); font: 600 1.1rem/1.3 var(--font-heading) }
.score:hover { background: color-mix(in srgb, var(--side) 10%, transparent) }
.score[aria-pressed="true"] { box-shadow: inset 0 0 0 1.5px var(--side) }
.score:is(.is-weak, .is-out-of-place) { background: var(--weak-wash); color: var(--weak) }
.score.is-weak { font-weight: 700 }

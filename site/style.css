@import "stet/look";

@palette { color: #2d5f8b; gray: warm; buttons: ink }

:root {
  --font-heading: "Iowan Old Style", "Palatino Linotype", Palatino, Georgia, "Liberation Serif", serif;
  --table: light-dark(#efe8da, #191715);
  --paper: light-dark(#fffdf7, #26231f);
  --ink: light-dark(#1f1b2b, #f5eedd);
  --rule: light-dark(#ddd3bf, #453f36);

  /* Each word has a color, which its guides, its letters and its pen all share. */
  --upright: light-dark(#22649b, #84bdf0);
  --turned: light-dark(#a23a78, #ee9ccb);
  --weak: light-dark(#8f4e00, #ffc266);
  --weak-wash: light-dark(#ffe7b8, #4d3814);
  --held: light-dark(#3f9a7a, #4fa98a);
}

html, body { background: var(--table) }

.upright { --side: var(--upright) }
.turned { --side: var(--turned) }

.studio {
  display: grid;
  grid-template-columns: minmax(0, 1fr);
  gap: 0.9rem;
  max-width: 84rem;
  margin: auto;
  padding: 1rem 1.5rem 3rem;
  outline: none;
}

.masthead { display: flex; flex-wrap: wrap; align-items: baseline; gap: 0 1rem }
.masthead h1 { font-size: 1.8rem; font-weight: 600; letter-spacing: -0.01em }
.masthead button { margin-inline-start: auto; align-self: center }
.masthead p { color: var(--muted-foreground) }

.desk { display: grid; gap: 0.6rem; align-content: start; min-width: 0 }

.ink { fill: var(--ink); stroke: var(--ink) }
.highlight { fill: var(--weak-wash) }
.held rect { stroke-width: 1.5; vector-effect: non-scaling-stroke }

main { display: grid; grid-template-columns: minmax(0, 1fr) 19rem; gap: 1rem }
aside { display: grid; gap: 0.6rem; align-content: start }

.panel {
  display: grid;
  gap: 0.5rem;
  padding: 0.8rem 1rem;
  border: 1px solid var(--rule);
  border-radius: 12px;
  background: color-mix(in srgb, var(--paper) 55%, transparent);
}

.panel > header { display: flex; align-items: center; justify-content: space-between; gap: 0.5rem }
.panel :is(h2, p), .masthead :is(h1, p) { margin: 0 }
.panel h2, .panel h2 label { font: 600 1.05rem var(--font-heading) }
.panel output { font-variant-numeric: tabular-nums }
.note { color: var(--muted-foreground); font-size: 0.82rem; line-height: 1.4 }

@media (width < 900px) {
  .studio { padding: 0.8rem 0.7rem 2rem }
  main { grid-template-columns: minmax(0, 1fr) }
}

@media (width < 600px) {
  .masthead { gap: 0.2rem 0.5rem }
  .masthead h1 { font-size: 1.3rem }
  .masthead p { order: 1; font-size: 0.85rem }
}

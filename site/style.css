@import "stet/look";

@palette { color: #ffc53d; gray: cool }

:root {
  --font-size: 14px;
  --night: #0a0e1c;
  --panel: #121829;
  --edge: #262e4a;
  --gold: #ffc53d;
  --secondary: light-dark(#e4e8f5, #262e4a);
  --accent: light-dark(#e4e8f5, #262e4a);
  --alarm: #ff6b6b;
  --stay: #d9a8ff;
}

:root, body, .game { background: var(--night) }

/* Each kind of piece looks the same wherever it's shown. */
.deck { --ink: #f1e6d2; --thickness: 7px }
.beam { --ink: #93b4e8; --thickness: 4px }
.stay { --ink: var(--stay); --thickness: 1.8px }

/* The picture keeps its shape, so the page is only as wide as lets all of it fit in the window. */
.game {
  max-width: max(66rem, (100dvh - 18.5rem) * 16 / 9 + 22rem);
  margin: 0 auto;
  padding: 0 1rem 0.75rem;
}

.game > header {
  display: flex;
  flex-wrap: wrap;
  align-items: center;
  justify-content: space-between;
  gap: 0 1rem;
  padding: 0.5rem 0;
}

h1 { flex: 1; white-space: nowrap; margin: 0; font: 500 1.5rem Georgia, "Times New Roman", serif }
h1 em { color: var(--gold) }

[role="tablist"] { flex-wrap: wrap; max-width: 100%; margin: 0; border: 0; box-shadow: none }
[role="tab"] { flex-direction: column; gap: 0; height: auto; padding-block: 0.1rem 0.25rem; line-height: 1.2 }
[role="tab"] .stars { font-size: 0.75rem }

.workspace {
  display: grid;
  grid-template-columns: minmax(0, 1fr) 19rem;
  gap: 0.75rem;
  margin: 0;
  padding: 0;
}

.workspace > * {
  overflow: hidden;
  margin: 0;
  border: 1px solid var(--edge);
  border-radius: 12px;
  background: var(--panel);
}

/* The list scrolls, so that it's never taller than the picture beside it. */
aside { display: flex; flex-direction: column; contain: size; min-height: 26rem }

aside h2 {
  margin: 0;
  color: var(--muted-foreground);
  font-size: 0.75rem;
  letter-spacing: 0.1em;
  text-transform: uppercase;
}

.stars { color: var(--gold) }

#scene { display: block; width: 100%; user-select: none; touch-action: none; cursor: crosshair }

#scene:focus { outline: none }
#scene:focus-visible { outline: 2px solid var(--gold); outline-offset: -2px }

/* The piece that stopped the work. */
.culprit { stroke: #ff3b4e; stroke-width: 18; stroke-linecap: round; opacity: 0.6 }

@media (prefers-reduced-motion: no-preference) {
  .culprit { animation: throb 0.7s ease-in-out infinite alternate }
}

@keyframes throb { to { opacity: 0.25 } }

.callout {
  fill: #fff;
  stroke: var(--night);
  stroke-width: 4;
  stroke-linejoin: round;
  paint-order: stroke;
  font-size: 1.3em;
  font-weight: 600;
  text-anchor: middle;
}

.callout.rewinding { fill: var(--gold); font-size: 2em }

@media (max-width: 60rem) {
  .game { padding-inline: 0.5rem }
  [role="tablist"] { order: 1; width: 100% }
  .workspace { grid-template-columns: minmax(0, 1fr) }
}

/* The tabs take two rows where one is too short, so that none is ever out of view. */
@media (max-width: 34rem) {
  [role="tablist"] { display: grid; grid-template-columns: repeat(3, 1fr); gap: 0.25rem 0.5rem }
}

/* A swipe on the picture draws, so on a phone that's held sideways it must never fill the screen.
   The tools stand beside it, and the list, which takes swipes too, leaves a band at each side.
   This only places the panels. Those that also change shape repeat the query in their own sheets:
   toolbar.css, trial_bar.css and view_controls.css. */
@media (orientation: landscape) and (max-height: 37.5rem) and (pointer: coarse),
  (orientation: landscape) and (max-height: 30rem) and (max-width: 60rem) {
  .workspace { grid-template-columns: minmax(0, 1fr) }
  .workspace > aside { margin-inline: 2.75rem }

  .site { display: grid; grid-template-columns: 8.5rem minmax(0, 1fr) }
  #scene { grid-area: 1 / 2; justify-self: center; max-width: calc((100svh - 1.5rem) * 16 / 9) }
  .toolbar { grid-area: 1 / 1 / 4 }
  .view-controls { grid-area: 2 / 2 }
  .trial-bar { grid-area: 3 / 2 }
  .caption, .strip { grid-column: 1 / -1 }
}

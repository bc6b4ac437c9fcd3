/* The drawing stays in sight, and fits the window's height, while the parts scroll beside it. */
@media (width >= 60rem) {
  .workbench .stage-and-side { grid-template-columns: minmax(0, max(30rem, (100dvh - 16.5rem) * 4 / 3)) minmax(22rem, 1fr) }
  .workbench > header hgroup { flex: 1 }
  .workbench .stage { position: sticky; top: 4.25rem }
  .judgment { position: sticky; top: 3.25rem; z-index: 1; margin-top: -1rem; padding-block: 1rem 0.5rem; background: var(--background) }
  .parts :is(input, select, button) { scroll-margin-top: 15rem }
}
main.workbench { padding-top: 1rem }
.workbench > header + * { margin-top: 1rem }
.workbench > fieldset { min-width: 0; padding: 0; border: 0 }
.workbench > fieldset:disabled .canvas { opacity: 0.5 }
.workbench .side-column { gap: 0.75rem }
.judgment { --gap: 0.5rem }

/* It keeps its height, so that the fields below don't move as the verdict changes. */
.verdict { display: flex; align-items: center; min-height: 4.75rem; margin: 0; padding-block: 0.5rem; overflow-wrap: anywhere }
.verdict button { flex: none; margin-inline-start: auto }
.save-problem { display: flex; flex-wrap: wrap; align-items: center; gap: 0.5rem }
.save-problem p { flex: 1 1 16rem; margin: 0 }

.parts { outline: none }
.parts > header { display: flex; align-items: center; justify-content: space-between; margin-block: 0.75rem 0.4rem }
.parts > header h2 { margin: 0 }
.part { display: grid; grid-template-columns: auto minmax(0, 1fr) 3.75rem; gap: 0.6rem; align-items: start; padding: 0.4rem; border-top: 1px solid var(--border) }
.part.stopped { background: color-mix(in srgb, var(--destructive) 9%, transparent) }
.part > .tag { margin-top: 0.2rem }
.part > div:not(.part-buttons) { display: grid; gap: 0.3rem }
.part .fields { display: grid; grid-template-columns: 1fr 1fr; gap: 0.6rem; align-items: center }
.part label { display: flex; align-items: center; gap: 0.4rem; min-width: 0; color: var(--muted-foreground); font-weight: 400 }
.part :is(input, select) { flex: 1; width: 100%; min-width: 0; color: var(--foreground); font-variant-numeric: tabular-nums }
.fixed-anchor { color: var(--muted-foreground) }
.part-buttons { display: flex; justify-content: end; margin-top: 0.15rem }
.part-buttons [aria-pressed=true] { background: var(--ink); color: var(--blueprint) }

.stroke-panel { display: grid; gap: 0.5rem }
.stroke-panel p { margin: 0 }
/* It's below the buttons, or it would move one away as it's pressed. */
.stroke-panel .warning { order: 1 }
.stroke-fields, .stroke-fields label { display: flex; align-items: center; gap: 0.5rem; white-space: nowrap }
.stroke-fields label { flex: 0 1 6rem; gap: 0.2rem; min-width: 0; font-weight: 400 }
.stroke-fields input { width: 100%; min-width: 0; font-variant-numeric: tabular-nums }

.canvas { position: relative }
.canvas .sheet { touch-action: none; cursor: move }
.canvas .sheet :is(.pin circle, .trace, .lifted-way, .stroke-end) { cursor: grab }
.stroke-end circle { fill: #ff8a7033; stroke: var(--ink); stroke-width: 2 }
.canvas :is(.pin, .stroke-end) circle:hover { stroke: var(--brass); stroke-width: 5 }
.canvas.dragging .sheet, .canvas.dragging .sheet * { cursor: grabbing }
.tools { position: absolute; top: 0.6rem; inset-inline-end: 0.6rem; display: flex; gap: 0.25rem }
@container (width < 30rem) { .tools { position: static; justify-content: end; margin-bottom: 0.5rem } }

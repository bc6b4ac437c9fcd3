/* The blueprint, which looks the same in light and dark. */
:root {
  --blueprint: #102a4c;
  --board: #16396a;
  --chalk: #e9f1fc;
  --target: #8fc4ff;
  --ink: #ff8a70;
  --jam: #ff5470;
  --brass: #f2b544;
}

.sheet { display: block; width: 100%; aspect-ratio: 4 / 3; border-radius: var(--radius); background: var(--blueprint); user-select: none }
.sheet :is(line, polyline, path, polygon, rect) { vector-effect: non-scaling-stroke; stroke-linecap: round; stroke-linejoin: round }
.sheet .board { fill: var(--board) }
.sheet .grid { stroke: #ffffff0f }
.sheet .grid.bold { stroke: #ffffff1f }
.sheet .rulers { fill: #a9c3e6; font-size: 12px; pointer-events: none }
.sheet .target { fill: none; stroke: var(--target); stroke-width: 2.5; stroke-dasharray: 6 7 }
.sheet .trace { fill: none; stroke: var(--ink); stroke-width: 2.5 }
.sheet .lifted-way { fill: none; stroke: var(--ink); stroke-width: 1.5; opacity: 0.4 }
.sheet.thumbnail { background: radial-gradient(var(--board), var(--blueprint)) }
.sheet .corner { fill: var(--chalk); font-size: 12px }
.sheet .gaps { stroke: #ffffff73; stroke-width: 1 }

/* A machine. Its bars and markers are thinner and larger in a small drawing. */
.stage { display: grid; grid-template-columns: minmax(0, 1fr); gap: 0.6rem; container-type: inline-size }
.sheet .orbit { fill: none; stroke: #f2b54466; stroke-dasharray: 2 5; vector-effect: non-scaling-stroke }
.sheet .bar { fill: none; stroke: #dbe7f7cc; stroke-width: var(--bar-width, 6) }
.sheet .bar.plate { fill: #dbe7f722 }
.sheet .bar.crank { stroke: var(--brass) }
.sheet .bar.loose { stroke: var(--jam); opacity: 0.8 }
.sheet .stuck .pin circle { stroke: var(--jam) }
.sheet .pin circle { fill: var(--blueprint); stroke: var(--chalk); stroke-width: 2.5 }
.sheet .pin.pen circle { fill: var(--ink) }
.sheet .pin.pen.lifted circle { fill: var(--blueprint); stroke: var(--ink); stroke-dasharray: 3.4; filter: drop-shadow(3px 5px 1.5px #000a) }
.sheet .pin .stand { fill: #6e8fbd; stroke: #a9c3e6; stroke-width: 2 }
.sheet :is(.pin, .stop-mark) text { fill: var(--chalk); stroke: var(--board); stroke-width: 4; paint-order: stroke; font-size: 14px; font-weight: 600 }
.sheet .stop-mark { pointer-events: none }
.sheet .stop-mark path { stroke: var(--jam); stroke-width: 4 }
.sheet .stop-mark text { text-anchor: middle; dominant-baseline: central }
@container (width < 32rem) {
  .sheet { --bar-width: 4 }
  .sheet .marker { transform: scale(1.7) }
}

.stage :has(> button[aria-label="Zoom in"]) { flex-direction: column }
.crank-controls { display: flex; align-items: center; gap: 0.75rem }
.crank-controls input { flex: 1; min-width: 0 }
.crank-controls .angle { width: 2.6rem; text-align: end }
.legend { display: flex; flex-wrap: wrap; align-items: center; gap: 0.4rem 1.25rem; color: var(--muted-foreground); font-size: 0.875rem }
.legend > span::before { content: ""; display: inline-block; width: 1.5rem; margin-inline-end: 0.4rem; vertical-align: middle }
.legend .key-target::before { border-top: 3px dashed light-dark(#3d86d6, var(--target)) }
.legend .key-trace::before { border-top: 3px solid var(--ink) }
.legend .key-lifted::before { border-top: 2px solid var(--ink); opacity: 0.45 }
.legend label { margin-inline-start: auto; font-weight: 400 }

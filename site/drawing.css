/* The blueprint, which looks the same in light and dark. */
:root {
  --blueprint: #102a4c;
  --board: #16396a;
  --chalk: #e9f1fc;
  --target: #8fc4ff;
  --ink: #ff8a70;
  --brass: #f2b544;
}

.sheet { display: block; width: 100%; aspect-ratio: 4 / 3; border-radius: var(--radius); background: var(--blueprint); user-select: none }
.sheet :is(line, polyline, path, polygon, rect) { vector-effect: non-scaling-stroke; stroke-linecap: round; stroke-linejoin: round }
.sheet .board { fill: var(--board) }
.sheet .grid { stroke: #ffffff0f }
.sheet .grid.bold { stroke: #ffffff1f }
.sheet .rulers { fill: #a9c3e6; font-size: 12px; pointer-events: none }
.sheet .target { fill: none; stroke: var(--target); stroke-width: 2.5; stroke-dasharray: 6 7 }
.sheet .trace { fill: none; stroke: var(--ink); stroke-width: 2.5 }
.sheet.thumbnail { background: radial-gradient(var(--board), var(--blueprint)) }
.sheet .corner { fill: var(--chalk); font-size: 12px }

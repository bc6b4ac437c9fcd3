@import "stet/look";
@import "./drawing.css";
@import "./workbench.css";

@palette { color: #1f5aa6; gray: warm }

:root { --font-heading: Rockwell, "Roboto Slab", "Bitstream Charter", Charter, Georgia, serif }

.me { display: flex; align-items: center; gap: 0.5rem; color: inherit; text-decoration: none }

/* Cards with a drawing on top. The link in a card's heading covers the whole card. */
.tiles { display: grid; grid-template-columns: repeat(auto-fill, minmax(16rem, 1fr)); gap: 1.25rem; padding: 0; list-style: none }
.tiles:empty { display: none }
.tile { position: relative; display: grid; grid-template-rows: auto 1fr; overflow: hidden; border: 1px solid var(--border); border-radius: var(--radius); background: var(--card) }
.tile:hover, .tile:focus-within { border-color: var(--primary); box-shadow: 0 4px 16px #0002 }
.tile > div { display: flex; flex-direction: column; gap: 0.35rem; min-width: 0; padding: 1rem; overflow-wrap: anywhere }
.tile > div > *:last-child { margin-top: auto; padding-top: 0.35rem }
.tile > div > * { margin: 0 }
.tile h3 { font-size: 1.2rem }
.tile h3 a { color: inherit; text-decoration: none }
.tile h3 a::after { content: ""; position: absolute; inset: 0 }
.tile .sheet { aspect-ratio: 16 / 10; border-radius: 0 }
.leader { display: flex; align-items: center; gap: 0.4rem }
.leader svg { flex: none; color: light-dark(#a86b00, #f2b544) }

/* A drawing with a column beside it, which goes below it in a narrow window. */
.stage-and-side { display: grid; grid-template-columns: minmax(0, 1fr) 22rem; gap: 1.75rem; align-items: start; max-width: none }
.contest-columns { display: grid; grid-template-columns: minmax(0, 5fr) minmax(0, 6fr); gap: 2rem; align-items: start }
@media (width < 60rem) { .stage-and-side, .contest-columns { grid-template-columns: minmax(0, 1fr) } }
.side-column { display: grid; grid-template-columns: minmax(0, 1fr); gap: 1.5rem }
.side-column h2 { margin-bottom: 0.5rem; font-size: 1.05rem }
.back { display: inline-flex; align-items: center; gap: 0.3rem; text-decoration: none; overflow-wrap: anywhere }
.back svg { flex: none }
.prose { white-space: pre-line; overflow-wrap: anywhere }
.prose + .contest-columns { margin-top: 1.5rem }
h1, h2, dialog { overflow-wrap: anywhere }
textarea.points { height: 8rem; field-sizing: fixed; font-variant-numeric: tabular-nums }
.contest-choices [role=menuitem] { flex: none; max-width: 26rem; padding-block: 0.3rem; white-space: normal; overflow-wrap: anywhere }

/* The miss, plus the bars, equals the score. */
.score-card { display: grid; grid-template-columns: 1fr 1fr 1fr; margin: 0; border: 1px solid var(--border); border-radius: var(--radius); background: var(--card) }
.score-card > div { position: relative; padding: 0.7rem 0.25rem; text-align: center; white-space: nowrap }
.score-card > div + div::before { content: "+"; position: absolute; bottom: 0.9rem; inset-inline-start: -0.3rem; color: var(--muted-foreground) }
.score-card > div:last-child::before { content: "=" }
.score-card dt { color: var(--muted-foreground); font-size: 0.8rem }
.score-card dd { margin: 0; font-size: 1.35rem; font-weight: 600; font-variant-numeric: tabular-nums }
.score-card dd small { display: inline; font-size: 0.75rem; font-weight: 400 }
.score-card > div:last-child dd { color: var(--primary-text) }

.credits, .parts-list { display: grid; gap: 0.6rem; margin: 0; padding: 0; list-style: none }
.credits li, .parts-list li { position: relative; display: flex; align-items: center; gap: 0.6rem; margin: 0; overflow-wrap: anywhere }
.credits.chain li + li::before { content: ""; position: absolute; bottom: 100%; inset-inline-start: calc(1rem - 1px); height: 0.6rem; border-inline-start: 2px solid var(--muted-foreground) }
dialog .credits { max-height: 9rem; overflow-y: auto }
.parts-list { font-size: 0.9rem }
.tag { display: inline-grid; flex: none; place-items: center; width: 2rem; height: 1.6rem; border-radius: 0.8rem; background: var(--board); color: var(--chalk); font-size: 0.78rem }
.tag.pen { background: var(--ink); color: var(--blueprint) }

/* A name can't draw outside its box, and the number is a badge, which no name can pass for. */
.designer, .name { display: inline-block; max-width: 100% }
.name { overflow: clip; overflow-wrap: anywhere }
a :is(.designer, .name) { text-decoration: inherit } /* A link doesn't underline such a box by itself. */
.designer-number { padding-inline: 0.3em; border-radius: 0.3em; background: var(--board); color: var(--chalk); font-size: 0.9em; font-weight: 600; white-space: nowrap }

/* A contest's entries. */
.ranking-search { margin-bottom: 0.5rem }
.rank { display: inline-grid; flex: none; place-items: center; min-width: 1.75rem; height: 1.75rem; border-radius: 1rem; font-weight: 600 }
.rank[data-rank="1"] { background: #f2c14e; color: #3d2c00 }
.rank[data-rank="2"] { background: #cfd6df; color: #242b33 }
.rank[data-rank="3"] { background: #e0a878; color: #3f2208 }
.entry-cell { display: flex; align-items: center; gap: 0.75rem; padding-block: 0.2rem; overflow-wrap: anywhere }
.entry-cell small { display: block }
.entry-cell .sheet { flex: none; width: 4rem; border-radius: 0.3rem }
.entry-cell .sheet :is(.target, .trace) { stroke-width: 1.25; stroke-dasharray: none }
.family-tree { max-height: 70vh }
/* A row wraps, and its indent stops while there's still room for its words. */
.family-tree .tree-row { height: auto; padding-block: 0.2rem }
.family-tree .tree-arrow { padding-inline-start: min(var(--depth) * 1rem + 0.25rem, 100% - 17rem) }
.tree-entry { display: block; min-width: 0; white-space: normal; overflow-wrap: anywhere }
.tree-entry small { display: block }
.corners { columns: 8rem; color: var(--muted-foreground); font-variant-numeric: tabular-nums; list-style-position: inside; padding: 0 }

/* Signing in */
.welcome { display: grid; grid-template-columns: 24rem minmax(0, 1fr); gap: 1.5rem 3.5rem; align-content: center; max-width: 72rem; min-height: 100dvh; margin-inline: auto; padding: 2rem 1.25rem }
.welcome h1 { margin-bottom: 0.6rem; font-size: 2.4rem; line-height: 1.1 }
.welcome .sign-in { align-self: start }
.welcome .stage { grid-area: 1 / 2 / 3; align-self: center }
@media (width < 60rem) {
  .welcome { grid-template-columns: minmax(0, 1fr); max-width: 26.5rem }
  .welcome .stage { grid-area: auto }
}
.sign-in { width: 100%; max-width: 24rem; margin-inline: auto }
.signed-out { visibility: hidden }
.sign-in-again { width: 26rem; border: 0; background: none; box-shadow: none }
.sign-in-again[open] { display: grid; gap: 1rem }
.sign-in-again > .row { order: -1 }
.sign-in-again::backdrop { background: var(--background) }
fieldset[name=code] { display: contents }

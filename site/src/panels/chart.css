.paper { color: #3a2f22; background: #f2e8d0; font-family: var(--font-heading); }
.caption { display: flex; align-items: center; justify-content: space-between; gap: 0.5rem; font-style: italic; }
small { color: #6b5b44; font-style: normal; }
h2 { margin: 0; font: italic 400 1.4rem var(--font-heading); }

svg[role="img"] { display: block; width: 100%; height: auto; aspect-ratio: 4 / 3; border: 1px solid #6b5b44; background: #e4e9dc; }
path, line { vector-effect: non-scaling-stroke; stroke-linejoin: round; }
line { stroke: #6b5b4424; }
.land { fill: #e3c78e; fill-rule: evenodd; stroke: #3a2f22; }
.outline { fill: none; stroke-width: 1.4; }
.year { text-anchor: middle; dominant-baseline: middle; font-weight: 700; paint-order: stroke; stroke: #e4e9dc; stroke-width: 0.25em; }
.scale { fill: #6b5b44; font-size: 0.8em; font-style: italic; }

.corner { position: fixed; right: var(--edge); bottom: var(--floor); display: grid; gap: 0.25rem; width: var(--chart-width); padding: 0.45rem 0.45rem 0.25rem; border-radius: 4px; box-shadow: 0 4px 18px #0008; font-size: 0.85rem; cursor: zoom-in; }
.corner .caption { min-width: 0; white-space: nowrap; }
.corner small { overflow: hidden; text-overflow: ellipsis; }
.corner .year { font-size: 1.4em; }
.corner .scale { display: none; }

.opened { width: min(94vw, 100vh + 9rem, 64rem); max-width: none; }
.atlas { display: grid; grid-template-columns: 1fr 13rem; gap: 1rem; margin-top: 0.5rem; }
.centuries { contain: size; overflow-y: auto; }
.centuries button { display: flex; justify-content: space-between; align-items: baseline; width: 100%; padding: 0.3rem 0.5rem; border-radius: 3px; }
.centuries [aria-pressed="true"] { background: #e3c78e80; }
.centuries p { margin: 0.5rem; font-style: italic; }

.files { display: flex; flex-wrap: wrap; align-items: center; gap: 0.25rem 0.5rem; }
.files button { color: inherit; background: #e3c78e; }
.files p { margin: 0; color: #9c2a12; font-style: italic; }

@media (max-width: 1200px) {
  .corner .caption { font-size: 0.78rem; }
  .corner small { font-size: 0.7rem; }
}

@media (max-width: 800px) {
  .corner small { display: none; }
}

@media (max-width: 560px) {
  .atlas { grid-template: auto 12rem / 1fr; }
}

figure { position: fixed; left: var(--edge); bottom: var(--floor); width: var(--slice-width); margin: 0; border: 1px solid #fff3; border-radius: 4px; overflow: hidden; background: var(--glass); box-shadow: 0 4px 18px #0008; }
canvas { display: block; width: 100%; height: calc(var(--chart-width) * 0.52); }
figcaption { display: flex; flex-wrap: wrap; align-items: baseline; gap: 0 0.6rem; margin: 0; padding: 0.25rem 0.5rem; color: #d5e3ec; font-size: 0.7rem; --swatch-gap: 4px; }
i { margin-right: auto; font: italic 0.85rem var(--font-heading); }
.lava { --swatch: #ff7a2b; }
.rock { --swatch: #62626e; }
.loose { --swatch: #c2ae90; }
.buried { --swatch: #8a7154; }

@media (max-width: 1200px) {
  i { width: 100%; }
}

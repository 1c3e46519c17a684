header { position: fixed; top: var(--edge); left: var(--edge); text-shadow: 0 1px 6px #00142a; }
h1 { margin: 0; font: italic 400 1.65rem/1.15 var(--font-heading); }
.date { display: flex; gap: 0.75rem; margin: 0.4rem 0 0.6rem; font-variant-numeric: tabular-nums; }
.date b { font-weight: 600; }
.lava { --swatch: #ff7a2b; }
.rock { --swatch: #7d8190; }
.ash { --swatch: #d9c09a; }
.shares { display: flex; width: 11.5rem; height: 5px; border-radius: 3px; overflow: hidden; background: #fff2; }
.shares i { background: var(--swatch); }
dl { display: grid; grid-template-columns: auto 1fr; gap: 0; width: 11.5rem; margin: 0.5rem 0 0; font-size: 0.78rem; --swatch-gap: 7px; }
dt, dd { margin: 0; color: #d5e3ec; font: inherit; font-variant-numeric: tabular-nums; }
dd { text-align: right; }

@media (max-width: 560px) {
  h1 { font-size: 1.25rem; }
}

.controls { position: fixed; top: var(--edge); right: var(--edge); display: flex; gap: var(--button-gap); }
button { width: var(--button-size); height: var(--button-size); border: 1px solid #fff3; border-radius: 50%; color: #e6eef3; background: var(--glass); }
button:enabled:hover { border-color: #fff9; }
button[aria-pressed="true"] { color: #2a1200; background: #ffa352; }

/* The hint is centered in the room between two panels, and wraps to fit it. The ledger and the buttons each need less than 18rem. */
.hint { position: fixed; top: var(--edge); inset-inline: calc(var(--edge) + 18rem); width: fit-content; margin: 0 auto; padding: 0.4rem 1.1rem; border-radius: 1.2rem; background: var(--glass); font: italic 1.05rem/1.4 var(--font-heading); text-align: center; text-wrap: balance; }
.notice { color: #2a1200; background: #ffd9a8; line-height: 1.2; }

@media (max-width: 1000px) {
  .hint { inset: auto calc(var(--chart-width) + 2 * var(--edge)) var(--edge) calc(var(--slice-width) + 2 * var(--edge)); padding: 0.35rem 0.8rem; font-size: 0.9rem; line-height: 1.25; }
}

@media (max-width: 560px) {
  .controls { flex-direction: column; }
  .hint { inset-inline: var(--edge); }
}

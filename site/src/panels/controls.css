.controls { position: fixed; top: var(--edge); right: var(--edge); display: flex; gap: 0.4rem; }
button { width: 2.6rem; height: 2.6rem; border: 1px solid #fff3; border-radius: 50%; color: #e6eef3; background: var(--glass); }
button:hover { border-color: #fff9; }
button[aria-pressed="true"] { color: #2a1200; background: #ffa352; }

.hint { position: fixed; top: var(--edge); left: 50%; translate: -50%; width: max-content; max-width: 94vw; margin: 0; padding: 0.4rem 1.1rem; border-radius: 1.2rem; background: var(--glass); font: italic 1.05rem/1.4 var(--font-heading); text-align: center; pointer-events: none; }

@media (max-width: 1000px) {
  .hint { top: auto; bottom: calc(var(--chart-width) * 0.75 + var(--edge) + 2.4rem); font-size: 0.9rem; }
}

@media (max-width: 560px) {
  .controls { flex-direction: column; }
}

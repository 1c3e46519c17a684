@import "stet/look";
@palette { color: #f08a3c; gray: cool }

:root { --font-heading: "Iowan Old Style", Palatino, Georgia, serif; --edge: clamp(0.6rem, 1.8vw, 1.5rem); --chart-width: clamp(8rem, 19vw, 19rem); --glass: #041526c0; }

/* The cross-section and the chart stand on the floor. A narrow window's hint goes between them, where it has at least 14.5rem, and a narrower one's goes beneath. */
:root { --floor: var(--edge); --slice-width: min(max(31vw, 16rem), 100vw - var(--chart-width) - 4 * var(--edge) - 14.5rem); }

/* In a short window they shrink, to stay clear of the ledger and the buttons. */
@media (min-width: 801px) {
  :root { --chart-width: clamp(11rem, min(19vw, 100vh - 11.5rem), 19rem); }
}

@media (max-width: 560px) {
  :root { --floor: calc(var(--edge) + 3.3rem); --slice-width: min(16rem, 100vw - var(--chart-width) - 3 * var(--edge)); }
}

@media (max-width: 560px) and (max-height: 480px) {
  :root { --chart-width: 6.6rem; }
}

/* A tooltip opens under its button. Where the buttons stand in columns, that's on the next one, so it moves up and to their left. */
@media (max-width: 560px) {
  .floating-panel { translate: -3.2rem -2.4rem; }
}

@media (max-width: 560px) and (max-height: 480px) {
  .floating-panel { translate: -5.5rem -2.2rem; }
}

/* The panels are sized in rem, and 1,280 by 720 has room for 24px. A smaller window follows the browser's font size as far as its share of that. */
@media not all and (min-width: 1280px) and (min-height: 720px) {
  :root { font-size: min(1rem, max(16px, min(24 * 100vw / 1280, 24 * 100vh / 720))); }
}

html, body { height: 100%; overflow: hidden; color: #f4f7f8; background: #05294a; }

/* A long press feeds the vent, so it mustn't select text or scroll the page. */
main { user-select: none; -webkit-user-select: none; }
#sea { position: fixed; inset: 0; width: 100%; height: 100%; touch-action: none; cursor: crosshair; outline-offset: -3px; }

/* What a panel does with a press. The rest of those rules are in src/presses.stet. */
.lets-presses-through { pointer-events: none; }
.stops-presses { touch-action: none; }

.notice { position: fixed; top: 45%; width: 100%; text-align: center; }

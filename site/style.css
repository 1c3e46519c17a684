@import "stet/look";
@palette { color: #f08a3c; gray: cool }

/* The sea fills the window, and a panel floats over each corner: the ledger and the buttons above, and the cross-section and the chart below. Each panel's own styles are beside it in src/panels. This file has the sizes that they share, and how those change with the window:
   - Over 1000px wide, the hint goes between the upper panels, and otherwise between the lower ones.
   - Up to 560px wide, as on an upright phone, it goes beneath those, and the buttons stand in a column.
   - If that window is also short, everything shrinks. */

:root { --font-heading: "Iowan Old Style", Palatino, Georgia, serif; --edge: clamp(0.6rem, 1.8vw, 1.5rem); --chart-width: clamp(8rem, 19vw, 19rem); --button-size: 2.6rem; --button-gap: 0.4rem; --glass: #041526c0; }

/* The cross-section and the chart stand on the floor. A hint that goes between them has at least 14.5rem. */
:root { --floor: var(--edge); --slice-width: min(max(31vw, 16rem), 100vw - var(--chart-width) - 4 * var(--edge) - 14.5rem); }

/* In a wide but short window they shrink, to stay clear of the ledger and the buttons. */
@media (min-width: 801px) {
  :root { --chart-width: clamp(11rem, min(19vw, 100vh - 11.5rem), 19rem); }
}

/* A narrow window. The floor rises to leave room for the hint. */
@media (max-width: 560px) {
  :root { --floor: calc(var(--edge) + 3.3rem); --slice-width: min(16rem, 100vw - var(--chart-width) - 3 * var(--edge)); }

  /* A tooltip opens under its button, which in a column is on the next one. So it moves up beside its own, and left of them all. */
  :root { --button-columns: 1; --tooltip-lift: 1.1rem; }
  .floating-panel { translate: calc(-0.2rem - var(--button-columns) * (var(--button-size) + var(--button-gap))) calc(var(--button-size) / -2 - var(--tooltip-lift)); }
}

/* A small, short window, down to 360 by 360. Six buttons in a column would reach the chart, and the ledger would reach the cross-section, so the buttons make two columns and every panel shrinks. Each selector is one step more specific than the panel's own, which comes later. */
@media (max-width: 560px) and (max-height: 480px) {
  :root { --chart-width: 6.6rem; --button-size: 2.25rem; --button-columns: 2; --tooltip-lift: 1.075rem; }
  main .controls { display: grid; grid: repeat(3, auto) / auto-flow; }

  header h1 { font-size: 1.05rem; }
  header .date { margin: 0.2rem 0 0.3rem; font-size: 0.8rem; }
  header .shares, header dl { width: 9.5rem; }
  header dl { margin-top: 0.3rem; font-size: 0.7rem; line-height: 1.3; }

  figure canvas { height: 2.6rem; }
  figure figcaption { gap: 0 0.35rem; padding: 0.1rem 0.35rem; }
  figure i { font-size: 0.75rem; }

  main .corner .caption { font-size: 0.7rem; }
}

/* The panels are sized in rem, and 1,280 by 720 has room for 24px. A smaller window follows the browser's font size as far as its share of that. */
@media not all and (min-width: 1280px) and (min-height: 720px) {
  :root { font-size: min(1rem, max(16px, min(24 * 100vw / 1280, 24 * 100vh / 720))); }
}

html, body { height: 100%; overflow: hidden; color: #f4f7f8; background: #05294a; }

/* A long press feeds the vent, so it mustn't select text or scroll the page. */
main { user-select: none; -webkit-user-select: none; }
#sea { position: fixed; inset: 0; width: 100%; height: 100%; touch-action: none; cursor: crosshair; outline-offset: -3px; }

/* What a panel does with a press. The rest of those rules are in src/presses.stet. */
.lets-presses-through { pointer-events: none; }
.stops-presses { touch-action: none; }

/* The dot before a name in the ledger, or in the cross-section's key. */
.swatch::before { content: ""; display: inline-block; width: 7px; height: 7px; margin-right: var(--swatch-gap); border-radius: 50%; background: var(--swatch); }

.no-gpu { position: fixed; top: 45%; width: 100%; text-align: center; }

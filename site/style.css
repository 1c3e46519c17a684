@import "stet/look";
@palette { color: #f08a3c; gray: cool }

:root { --font-heading: "Iowan Old Style", Palatino, Georgia, serif; --edge: clamp(0.6rem, 1.8vw, 1.5rem); --chart-width: clamp(8rem, 19vw, 19rem); --glass: #041526c0; }
html, body { height: 100%; overflow: hidden; color: #f4f7f8; background: #05294a; }

/* A long press feeds the vent, so it mustn't select text or scroll the page. */
main { user-select: none; -webkit-user-select: none; }
#sea { position: fixed; inset: 0; width: 100%; height: 100%; touch-action: none; cursor: crosshair; outline-offset: -3px; }

.notice { position: fixed; top: 45%; width: 100%; text-align: center; }

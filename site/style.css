@import "stet/look";
@palette { color: #e9b44c; gray: cool }

:root { --radius: 12px; --font-heading: "Iowan Old Style", Palatino, Georgia, serif; }
html, body { margin: 0; height: 100%; overflow: hidden; background: #0b1226; }

canvas { position: fixed; inset: 0; width: 100%; height: 100%; touch-action: none; cursor: crosshair; outline-offset: -3px; }
canvas.looking { cursor: grab; }
canvas.snowing { cursor: ns-resize; }

.panel { color: #f3f5fb; background: rgb(12 18 36 / 0.8); border: 1px solid rgb(255 255 255 / 0.12); border-radius: 14px; }
.panel small { color: #b9c3dc; }
.panel[role=alert] { position: fixed; top: 45%; left: 50%; translate: -50%; padding: 1rem 1.5rem; }

.clover { --petal: #ff7fc0; }
.daisy { --petal: #ffffff; }
.paintbrush { --petal: #ff5238; }
.avens { --petal: #ffcc14; }
.gentian { --petal: #6482ff; }
.petals { color: var(--petal); fill: color-mix(in srgb, var(--petal) 40%, transparent); }

.toolbar { position: fixed; inset: auto 0 0.6rem; display: flex; flex-wrap: wrap; justify-content: center; gap: 0.4rem; pointer-events: none; }
.toolbar .panel { display: flex; align-items: center; gap: 2px; padding: 4px; pointer-events: auto; }
.tool { flex-direction: column; gap: 2px; height: auto; min-width: 3.4rem; padding: 0.35rem 0.5rem 0.25rem; font-size: 0.75rem; color: inherit; background: none; border: 0; border-radius: 10px; box-shadow: none; }
.tool svg { width: 1.35rem; height: 1.35rem; }
.tool:hover { background: rgb(255 255 255 / 0.08); }
.tool[aria-pressed=true] { background: rgb(255 255 255 / 0.2); }
.snow-slider { display: grid; width: 9.5rem; padding: 0 0.5rem; text-align: center; }
.snow-slider input { width: 100%; min-height: 0; height: 1.4rem; accent-color: #bcd7ff; }
.snow-slider small, .snow-slider button { font-size: 0.75rem; }

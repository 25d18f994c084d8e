@import "stet/look";
@palette { color: #e9b44c; gray: cool }

:root { --radius: 12px; --font-heading: "Iowan Old Style", Palatino, Georgia, serif; }
html, body { margin: 0; height: 100%; overflow: hidden; background: #0b1226; }

/* The picture */
canvas {
  position: fixed;
  inset: 0;
  width: 100%;
  height: 100%;
  touch-action: none;
  cursor: crosshair;
  outline-offset: -3px;
}
canvas.looking { cursor: grab; }
canvas.snowing { cursor: ns-resize; }

/* Panels over the picture */
.panel {
  color: #f3f5fb;
  background: rgb(12 18 36 / 0.8);
  border: 1px solid rgb(255 255 255 / 0.12);
  border-radius: 14px;
  pointer-events: auto; /* It hides the ground, so no press goes through it */
}
.panel small { color: #b9c3dc; }
.panel[role=alert] { position: fixed; top: 45%; left: 50%; translate: -50%; padding: 1rem 1.5rem; }

/* The flowers, in the colors that picture/sprigs.stet gives them */
.clover { --petal: #ff7fc0; }
.daisy { --petal: #ffffff; }
.paintbrush { --petal: #ff5238; }
.avens { --petal: #ffcc14; }
.gentian { --petal: #6482ff; }
.petals { color: var(--petal); fill: color-mix(in srgb, var(--petal) 40%, transparent); }

/* The banner is at the top and the toolbar at the bottom, however many rows each has */
.dock {
  position: fixed;
  inset: 0 0 0.6rem;
  display: flex;
  flex-direction: column;
  justify-content: space-between;
  gap: 0.6rem;
  pointer-events: none;
}

/* The card shares the stage between them with a clearing, where the view puts its den. If the
   window is too short, the stage spreads up over the banner, and so covers the counts first. */
.stage { z-index: 1; display: flex; flex: 1 1 4.25rem; min-height: 0; }
.stage.west { flex-direction: row-reverse; }
.clearing { flex: 1 1 8rem; }

/* The toolbar */
.toolbar { order: 1; display: flex; flex-wrap: wrap; justify-content: center; gap: 0.4rem; }
.toolbar > .panel { display: flex; align-items: center; gap: 2px; padding: 4px; }
.tool {
  flex-direction: column;
  gap: 2px;
  height: auto;
  min-width: 3.4rem;
  padding: 0.35rem 0.5rem 0.25rem;
  font-size: 0.75rem;
  color: inherit;
  background: none;
  border: 0;
  border-radius: 10px;
  box-shadow: none;
}
.tool svg { width: 1.35rem; height: 1.35rem; }
.tool:hover { background: rgb(255 255 255 / 0.08); }
.tool[aria-pressed=true] { background: rgb(255 255 255 / 0.2); }
.snow-slider { display: grid; width: 9.5rem; padding: 0 0.5rem; text-align: center; }
.snow-slider input { width: 100%; min-height: 0; height: 1.4rem; accent-color: #bcd7ff; }
.snow-slider small, .snow-slider button { font-size: 0.75rem; }

/* The banner */
.banner {
  position: relative;
  display: flex;
  flex-shrink: 1000;
  min-height: 0;
  justify-content: space-between;
  align-items: start;
  gap: 0.5rem 1rem;
  padding: 0.8rem 1rem 0;
  color: white;
}
.banner::before {
  content: "";
  position: absolute;
  inset: 0 0 -2.5rem;
  z-index: -1;
  background: radial-gradient(38rem 100% at top left, rgb(8 24 70 / 0.6), transparent);
}
.banner hgroup {
  display: block;
  text-shadow: 0 1px 3px rgb(6 14 40 / 0.8), 0 0 12px rgb(6 14 40 / 0.6);
}
.banner h1 { margin: 0; font: 600 1.7rem/1.15 var(--font-heading); }
.banner p { margin: 0.1rem 0 0; color: inherit; }
.banner .trouble {
  width: fit-content;
  margin-top: 0.3rem;
  padding: 0.1rem 0.6rem;
  font-size: 0.85rem;
  color: #2a1a08;
  background: #ffe2a3;
  border-radius: 0.8rem;
  text-shadow: none;
  cursor: pointer;
  pointer-events: auto;
}
.banner .date { font-weight: 600; }

/* The outlook is beside the date if it fits, since a taller banner leaves less room for a den */
.census { display: flex; flex-wrap: wrap; align-items: center; gap: 0.1rem 0.7rem; }
.banner .outlook {
  width: fit-content;
  min-width: 16.5rem; /* So it wraps in the same way while it's looking ahead */
  margin-top: 0.1rem;
  padding: 0 0.6rem;
  font-size: 0.85rem;
  text-align: center;
  background: rgb(12 18 36 / 0.8);
  border-radius: 0.8rem;
  cursor: pointer;
  pointer-events: auto;
}
.banner .outlook::after { content: " ›" / ""; }
.tally { display: flex; margin: 0; padding: 0.4rem 0.5rem; text-align: center; }
.tally div { min-width: 4rem; }
.tally dt { font-size: 0.72rem; color: #b9c3dc; }
.tally dd { margin: 0; font-weight: 600; font-variant-numeric: tabular-nums; }

/* The chosen den's card */
.den-card {
  align-self: end;
  width: min(21rem, 60% - 2rem);
  max-height: 100%;
  margin: 0 1rem;
  overflow-y: auto;
  padding: 0 0.9rem 0.7rem;
  font-size: 0.875rem;
  background: rgb(12 18 36 / 0.92);
}
.den-card header {
  position: sticky;
  top: 0;
  display: flex;
  align-items: center;
  gap: 0.6rem;
  margin: 0 -0.9rem;
  padding: 0.6rem 0.9rem 0;
  background: rgb(12 18 36);
}
.den-card h2 { flex: 1; margin: 0; font-size: 1.25rem; }
.den-card meter { width: 5rem; min-width: 0; }
.den-card p { margin: 0.2rem 0; }
.fate { font-weight: 600; }
.fate.doomed { color: #ffb0a3; }
.weeks { display: flex; gap: 1px; height: 5.6rem; margin-top: 0.4rem; }
.week {
  display: flex;
  flex: 1;
  flex-direction: column-reverse;
  gap: 2px;
  min-width: 0;
  padding: 1px;
  overflow: hidden;
  background: rgb(255 255 255 / 0.05);
  border-radius: 5px;
}
.week.leanest { background: rgb(255 226 163 / 0.3); outline: 1px solid #ffe2a3; }
.portion {
  flex: none;
  height: 0.62rem;
  background: var(--petal);
  border: 2px solid var(--petal);
  border-radius: 5px;
}
.portion.bitter { background: none; }
.months, .key { display: flex; justify-content: space-between; }
.lean { color: #ffe2a3; }
.key .portion { display: inline-block; width: 0.62rem; margin-right: 0.35rem; }

/* The hint for a first visit */
.hint { order: -1; flex-basis: 100%; margin: 0; text-align: center; }
.hint span {
  display: inline-block;
  padding: 0.25rem 0.9rem;
  font-size: 0.875rem;
  pointer-events: none;
}

/* The field guide, and the list of who will starve */
.guide, .roll { width: min(34rem, 100% - 1.5rem); }
.guide header, .roll header { display: flex; justify-content: space-between; align-items: center; }
.timelines { display: grid; gap: 0.6rem; padding: 0; list-style: none; }
.timelines li {
  display: flex;
  flex-wrap: wrap;
  justify-content: space-between;
  gap: 0.2rem;
  margin: 0;
}
.timelines b { display: flex; align-items: center; gap: 0.4rem; }
.weeks-kept { display: flex; flex-basis: 100%; }

/* The list's tables. A name's button covers its whole row, which lights up a little past each end */
.roll [role=region] { margin-inline: -10px; padding-inline: 10px; overflow: auto; }
.roll table { width: 100%; table-layout: fixed; border-collapse: separate; border-spacing: 0; }
.roll :is(th, td) { padding: 0.25rem; vertical-align: middle; }
.roll th { height: 32px; }
.roll th:first-child { width: 4.4rem; }
.roll td { height: 42px; overflow: hidden; text-overflow: ellipsis; }
.roll tbody tr { position: relative; }
.roll tbody tr:hover {
  background: var(--muted);
  box-shadow: -10px 0 var(--muted), 10px 0 var(--muted);
}
.roll .row-link { color: #ffe2a3; font-weight: 600; text-decoration: none; outline: none; }
.roll .row-link::after { content: ""; position: absolute; inset: 0; }
.roll .row-link:focus-visible::after { outline: 2px solid var(--ring); outline-offset: -2px; }
@media screen {
  .roll th { position: relative; z-index: 1; border: 0; box-shadow: 0 1px var(--input); }
}
@media (pointer: coarse) {
  .roll th { height: 44px; }
  .roll td { height: 54px; }
}

/* In an upright window, the card is below the clearing or above it */
@media (orientation: portrait) {
  .stage, .stage.west { flex-direction: column; flex-basis: 11rem; }
  .stage.above { flex-direction: column-reverse; }
  .den-card { flex-shrink: 1000; width: min(21rem, 100% - 2rem); min-height: 3rem; }
  .west .den-card { align-self: start; }
}

/* Phones */
@media (max-width: 50rem) {
  .banner { flex-direction: column; padding: 0.5rem 0.7rem 0; font-size: 0.85rem; }
  .banner h1 { font-size: 1.25rem; }
  .tally { padding: 0.15rem 0.2rem; }
  .tally div { min-width: 3.5rem; }
  .toolbar { gap: 0.25rem; }
  .tool { min-width: 2.4rem; padding-inline: 0.3rem; font-size: 0.7rem; }
  .snow-slider { width: 7.6rem; padding: 0 0.2rem; }
}

/* The card is at its narrowest here, and this leaves room for the meter beside Feed */
@media (max-width: 30rem) and (orientation: landscape) {
  .den-card header { gap: 0.25rem; }
  .den-card h2 { font-size: 1rem; }
}

/* This keeps the toolbar to two rows down to 375 pixels, which leaves more room for the card */
@media (max-width: 26rem) {
  .toolbar > .panel { gap: 0; padding-inline: 2px; }
}

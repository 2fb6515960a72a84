@import "stet/look";

@palette { color: #a2452a; gray: warm }

:root {
  --font-heading: "Iowan Old Style", "Palatino Linotype", Georgia, "Liberation Serif", serif;
}

html, body { margin: 0; height: 100%; overflow: hidden; background: #8f9350; }
canvas { position: fixed; inset: 0; width: 100%; height: 100%; touch-action: none; }
canvas:focus-visible { outline: none; }

/* While the keyboard is on the map, a ring shows where Enter will click. */
canvas:focus-visible + .sight {
  position: fixed;
  inset: 0;
  width: 1.5rem;
  height: 1.5rem;
  margin: auto;
  border: 2px solid white;
  border-radius: 50%;
  outline: 2px solid #241c10;
  pointer-events: none;
}

.no-gpu { position: fixed; inset: 40% 1rem auto; width: fit-content; margin: auto; }

.panel {
  padding: 0.65rem 0.85rem;
  border-radius: 10px;
  background: #faf4e4;
  box-shadow: 0 2px 10px #1c150a50;
  pointer-events: auto;
}

/* The map makes room for this box, so it keeps its size as the hint changes. */
.toolbar {
  position: fixed;
  inset: auto 0.5rem 0.75rem;
  width: fit-content;
  margin-inline: auto;
  display: grid;
  place-items: end center;
  gap: 0.4rem;
  pointer-events: none;
}

.toolbar .panel { padding: 0.4rem 0.6rem; justify-content: center; gap: 0.4rem 0.9rem; }
.toolbar .segmented { background: #e9dfc6; }
.hint { margin: 0; padding: 0.15rem 0.8rem; border-radius: 1rem; color: white; background: #241c10b0; text-align: center; }
.unsaved { display: flex; align-items: center; justify-content: space-between; gap: 0.75rem; }
.unsaved button { flex: none; }
.toolbar .unsaved { position: absolute; bottom: calc(100% + 0.4rem); justify-self: center; padding: 0.3rem 0.7rem; pointer-events: auto; }
dialog, .toast { background: #faf4e4; }
dialog h2:focus-visible { outline: none; }
dialog p { color: inherit; }
.toasts { --toasts-inset: auto 0.75rem 7rem auto; }

.ledger, .board { position: fixed; top: 0.75rem; font-size: 13px; font-variant-numeric: tabular-nums; }
.ledger { left: 0.75rem; width: 17.5rem; }
.ledger header, .counts { display: flex; justify-content: space-between; align-items: baseline; }
.ledger h1 { margin: 0; font-size: 1.45rem; }
.ledger p { margin: 0.3rem 0 0; }
.heap { --share: #a8641f; }
.wagons { --share: #b3321f; }
.ground { --share: #3c4854; }
.shares { display: flex; height: 0.55rem; margin: 0.35rem 0; border-radius: 3px; overflow: hidden; }
.shares span { background: var(--share); }
.shares .heap { background: #d39a55; }
.counts { margin: 0; padding: 0 0 0.35rem; list-style: none; border-bottom: 1px solid #0002; }
.counts b { display: block; font-size: 1.2rem; line-height: 1.1; color: var(--share); }

.board { right: 0.75rem; width: 18rem; padding: 0.4rem; display: grid; grid-template-columns: 1fr auto; }
.board header { grid-column: 1 / -1; padding-inline: 0.2rem; font-size: 11px; text-align: right; }
.board label { display: flex; align-items: center; padding-inline: 0.2rem; }
.board input { margin: 0; }
.board button { display: flex; align-items: center; gap: 0.45rem; width: 100%; padding: 0.1rem 0.45rem; border-radius: 6px; }
.board button:hover, .board button[aria-pressed=true] { background: #e9dfc6; }
.board i { width: 0.7rem; height: 0.7rem; border-radius: 50%; }
.board span { margin-left: auto; }
.board .waiting { color: #b3321f; }

dialog.railways { width: min(40rem, 100vw - 1rem); max-width: none; }
.railways h2, .railways h3, .railways li p { margin: 0; }
.railways ul { margin-bottom: 0; padding: 0; list-style: none; outline: none; }
.railways li { display: grid; grid-template-columns: 8rem minmax(0, 1fr); gap: 0.3rem 0.9rem; padding: 0.7rem 0; margin: 0; border-top: 1px solid #0002; }
.railways h3 { display: inline; margin-right: 0.25rem; font-size: 1.1rem; overflow-wrap: anywhere; }
.railways li p { font-size: 13px; }
.railways .actions { display: flex; flex-wrap: wrap; align-items: center; gap: 0.2rem; }
.thumbnail { grid-row: span 2; width: 100%; height: auto; aspect-ratio: 3 / 2; border-radius: 6px; background: #a3a55e; }
.thumbnail.blank { display: grid; place-items: center; color: #b3321f; background: #e9dfc6; }
.thumbnail path { fill: none; stroke-width: 1.5; stroke-linecap: round; vector-effect: non-scaling-stroke; }
.thumbnail .scars { stroke: #ebe0bd; }
.thumbnail .track { stroke: #241c10; }
.thumbnail .port { fill: #a84c34; }

/* signposts.stet sets the font's size, and works out from that how much room this takes. */
.signpost {
  position: fixed;
  translate: -50% -50%;
  padding: 0 0.5em;
  border-radius: 4px;
  font: italic 1em/1.4 var(--font-heading);
  white-space: nowrap;
  color: white;
  background: #241c10a0;
  pointer-events: none;
}

.signpost.served { color: #241c10; background: #faf4e4e8; }

/* On a phone, upright or sideways, the board shrinks to a dot and a switch for each train. */
@media (max-width: 600px), (max-height: 500px) {
  .board { width: auto; }
  .board button { padding: 0.4rem; }
  .board b, .board span { position: absolute; width: 1px; overflow: hidden; opacity: 0; }
}

@media (max-width: 600px) {
  .ledger { max-width: calc(100vw - 6.5rem); padding-block: 0.4rem; }
  .toolbar { grid-template-rows: minmax(2.5rem, auto) auto; }
  .hint { font-size: 12px; }

  /* The controls fit two rows, if Help goes at the end of the first. */
  .toolbar .panel { column-gap: 0.35rem; }
  .toolbar .panel > :is([aria-label=Speed], label, button:not(.icon)) { order: 1; }
  .toolbar .panel > button:not(.icon), .railways .actions button { padding-inline: 0.4rem; }
  .railways li { grid-template-columns: 5.5rem minmax(0, 1fr); }
  .railways .thumbnail { grid-row: auto; }
  .railways .actions { grid-column: 1 / -1; }
}

/* On a sideways phone the controls take one row. Notices and toasts go between the ledger and the
   board, which leave no room for them below. */
@media (min-width: 601px) and (max-height: 500px) {
  .ledger, .board { top: 0.375rem; }
  .ledger { left: 0.375rem; padding-block: 0.4rem; }
  .board { right: 0.375rem; }

  .toolbar { inset: auto 0.375rem 0.25rem; gap: 0.25rem; }
  .toolbar .panel { flex-wrap: nowrap; padding: 0.1rem 0.3rem; column-gap: 0.3rem; }
  .toolbar .panel :is(button, label) { font-size: 13px; gap: 0.25rem; }
  .toolbar .panel button { flex: none; min-width: 2.1rem; padding-inline: 0.4rem; }
  .hint { font-size: 12px; }

  .toolbar .unsaved, .toasts { max-width: calc(100vw - 23.5rem); }
  .toolbar .unsaved { position: fixed; inset: 0.375rem auto auto 18.25rem; gap: 0.4rem; }
  .toolbar .unsaved, .toolbar .unsaved button, .toast { padding: 0.2rem 0.5rem; font-size: 12px; line-height: 1.2; }
  .toasts { --toasts-inset: auto 5.25rem 5.1rem auto; }
  dialog.stopped { width: 36.5rem; max-width: none; }
}

@media (min-width: 601px) and (max-width: 720px) and (max-height: 500px) {
  .toolbar [aria-label=Tool] svg { display: none; }
}

.workbench, .orders { display: grid; grid-template-columns: minmax(0, 1fr); align-items: start; gap: 12px 20px }

/* The orders stay in view beside the counts, which are at least as wide as their widest table. */
@media screen and (min-width: 1080px) {
  .workbench { grid-template-columns: minmax(0, 1fr) clamp(532px, 60px + var(--samples) * 25px, 50%) }
  .orders { position: sticky; top: 12px }
}

.board {
  --row-background: var(--surface);
  margin-inline: 0;
  padding-inline: 0;
  max-height: max(26rem, 100dvh - 240px);
  border: 1px solid var(--rule);
  border-radius: 12px;
  background: var(--surface);
}

.board :is(td, th) { height: auto; padding: 5px 7px; border-color: var(--rule) }
.board tr > :nth-child(n + 3) { border-inline-start: 1px solid var(--rule) }
.board th:first-child { width: 1% }
.board th { background: var(--surface); vertical-align: bottom }
.board th small { padding-inline-start: 6px; font-weight: 400 }
.session-name { padding-inline-start: 6px; color: var(--foreground); font-weight: 600 }

.menu-hint { max-width: 14rem; padding: 4px 8px; color: var(--muted-foreground); font-size: 12px; font-weight: 400; white-space: normal }

.order { display: grid; grid-auto-flow: column; grid-auto-columns: minmax(32px, 1fr); gap: 3px }

.who { display: flex; align-items: baseline; gap: 6px; max-width: 14rem }
.who > :is(span, .excludes) { overflow: hidden; text-overflow: ellipsis }
.who small { color: var(--muted-foreground); font-size: 11px }
.who .excludes { color: var(--excluded) }

button.place {
  position: relative;
  display: flex;
  align-items: center;
  gap: 4px;
  height: 32px;
  padding: 0 5px;
  border-radius: 7px;
  background: light-dark(oklch(0.96 0.03 var(--hue)), oklch(0.31 0.035 var(--hue)));
  font-size: 12px;
  text-align: start;
  user-select: none;
}

button.place:hover { background: light-dark(oklch(0.92 0.05 var(--hue)), oklch(0.38 0.05 var(--hue))) }
.place .name { flex: 1; overflow: hidden; text-overflow: ellipsis; white-space: nowrap }

/* A narrow place has just its letter, and the rack says what that stands for. */
.order .place { container-type: inline-size; justify-content: center }

@container (max-width: 62px) {
  .place .name { display: none }
  .place .pause-mark { position: absolute; inset: auto 0 1px auto; font-size: 8px }
}

button.place.vacant {
  border: 1px dashed var(--input);
  background: none;
  color: var(--muted-foreground);
}

button.place.served { background: var(--desk) }
button.place.served.vacant { border-color: transparent }
button.place.away { border-color: transparent; background: var(--desk) }
.place.absent .letter { background: var(--rule); color: var(--muted-foreground) }
.place.absent .name { color: var(--muted-foreground); text-decoration: line-through }
.board .served-badge { display: flex; width: fit-content }
.board :is(.absent-badge, .away-badge, .excluded-badge) { margin-top: 3px }
button.place.excluded { border: 2px solid var(--excluded) }

.place[aria-expanded="true"], .place.targeted, .place:focus-visible { outline: 2px solid var(--primary-text); outline-offset: 0 }

/* The focus mustn't end up behind the sticky headings. */
.place { scroll-margin: 90px 10px 10px 150px }

.place .pin {
  position: absolute;
  inset: -4px -1px auto auto;
  display: flex;
  padding: 2px;
  border-radius: 50%;
  background: var(--primary);
  color: var(--primary-foreground);
  font-size: 8px;
}

.place .excluded-mark {
  position: absolute;
  inset: -6px auto auto -5px;
  display: flex;
  border-radius: 50%;
  background: var(--surface);
  color: var(--excluded);
  font-size: 11px;
}

.place-menu { width: 16rem; white-space: normal }
.place-menu p {
  display: flex;
  justify-content: space-between;
  padding: 4px 8px;
  color: var(--muted-foreground);
  font-size: 12px;
}

/* The samples scroll in the height that the other choices leave. In a very low window, the whole menu does. */
.place-menu [role="menu"] { max-height: var(--available-height); grid-template-rows: 1fr }
.place-menu .choices { display: grid; overflow-y: auto }
.place-menu .choices:has(.choice) { min-height: 3.5rem }

/* These are long, so they wrap rather than widen the menu. */
.place-menu .away-item { min-width: 16rem; height: auto; padding-block: 5px; contain: inline-size; white-space: normal }

.choice small { color: var(--muted-foreground) }
.choice b { margin-inline-start: auto; font-weight: 500; font-variant-numeric: tabular-nums }

/* The list scrolls by itself, so that the question and Cancel stay in view. */
dialog.stand-ins[open] { display: flex; flex-direction: column; width: 26rem; white-space: normal; overflow-wrap: anywhere }
.stand-ins ul { margin: 8px -4px 0; padding: 4px; overflow-y: auto; list-style: none }
.stand-ins li { margin: 0 }
.stand-ins li button { justify-content: start; width: 100%; height: auto; padding-block: 6px; text-align: start; white-space: normal }

.search-buttons { --gap: 8px; outline: none }
.search-buttons progress { width: 4rem }

.rack { display: flex; flex-wrap: wrap; gap: 4px }

.app .vial {
  display: flex;
  align-items: center;
  gap: 5px;
  padding: 4px 9px 4px 4px;
  border: 1px solid var(--rule);
  border-radius: 15px;
  background: var(--surface);
  font-size: 12px;
  cursor: grab;
  user-select: none;
}

.app .vial[aria-pressed="true"] { border-color: var(--primary-text); box-shadow: 0 0 0 1px var(--primary-text) }

.carried { position: fixed; z-index: 20; box-shadow: 0 6px 18px #0003; pointer-events: none; translate: -14px -110% }

button.place.barred {
  background: repeating-linear-gradient(135deg, transparent 0 4px, var(--rule) 4px 6px);
  opacity: 0.5;
}

@media screen and (max-width: 700px) {
  .board { max-height: none }
  .board :is(td, th) { padding-inline: 5px }
}

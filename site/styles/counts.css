.analysis { display: flex; flex-wrap: wrap; gap: 12px; min-width: 0 }
.analysis .tile { flex: 1 1 auto; min-width: min(100%, 260px) }

.caption { display: flex; gap: 12px; color: var(--muted-foreground); font-size: 13px; contain: inline-size }
.caption strong { overflow: hidden; text-overflow: ellipsis; white-space: nowrap; color: var(--foreground); font-weight: 600 }
.caption button { font: inherit }

.place { transition: opacity 120ms }
.place.dimmed { opacity: 0.22 }

.share { color: var(--muted-foreground); font-size: 12px }

.scope-picker { display: flex; flex-basis: 100%; align-items: center; justify-content: end; gap: 8px; margin: 0 }
.scope-picker select { width: auto }
.tile > header .scope { font-weight: 600 }
.tile > header .scope.narrowed { color: var(--primary-text) }

.heat { margin: 0; padding: 0 }
.heat :is(td, th), .heat tr > :is(:first-child, :last-child) {
  height: auto;
  padding: 1px;
  border: 0;
  background: none;
  box-shadow: none;
  font-size: 12px;
  text-align: center;
}
.heat thead th:nth-child(n) { height: 26px }

.row-name { display: flex; align-items: center; gap: 6px; max-width: 9rem }
.row-name span + span { overflow: hidden; text-overflow: ellipsis }

.heat .count {
  position: relative;
  display: grid;
  place-items: center;
  width: 100%;
  min-width: 23px;
  height: 23px;
  border-radius: 4px;
  font-variant-numeric: tabular-nums;
}

.heat button.count:is(:hover, [aria-pressed="true"]) { outline: 2px solid var(--foreground); outline-offset: -2px }
.heat .count:focus-visible { outline: 2px solid var(--primary-text); outline-offset: -2px }
.count.itself { color: var(--muted-foreground) }

/* A line below or above the number tells these apart without color. */
.tile .is-under {
  background: light-dark(#d3e5f7, #1f3b57);
  box-shadow: inset 0 -2px light-dark(#4a86c2, #6aa6e0);
  color: light-dark(#143d66, #d3e5f7);
  font-weight: 600;
}
.tile .is-over {
  background: light-dark(#fad9b8, #5c3413);
  box-shadow: inset 0 2px light-dark(#d2732a, #e8944f);
  color: light-dark(#6b2f00, #fad9b8);
  font-weight: 600;
}
.tile .is-fair { background: light-dark(#eef2e6, #2a2f27); color: light-dark(#4c5a43, #b9c7ae) }

.balance { display: flex; flex-direction: column; justify-content: space-between; gap: 8px; max-height: 420px }
.imbalance { font: 2.4rem / 1 var(--font-heading); font-variant-numeric: lining-nums }
.balance dl { display: grid; grid-template-columns: 1fr; gap: 10px }
.balance dl div { display: grid; grid-template-columns: 5.5rem 1fr minmax(2rem, auto); align-items: center; gap: 6px }
.balance :is(dt, dd) { margin: 0 }
.balance .figure { display: flex; align-items: center; justify-content: end; gap: 2px; font-variant-numeric: tabular-nums }

.gauge { height: 6px; border-radius: 3px; background: var(--rule) }
.gauge span { display: block; height: 100%; border-radius: inherit; background: var(--primary-text); transition: width 300ms }

.legend { display: flex; gap: 3px; padding: 0; font-size: 11px; list-style: none; text-align: center }
.legend li { flex: 1; margin: 0; padding: 3px; border-radius: 4px }

.analysis .suggestions { flex-basis: 100%; min-height: 154px; outline: none }
.suggestions ul { margin: 0; padding: 0; list-style: none }
.suggestions li { display: flex; align-items: center; gap: 10px; margin: 0 -6px; padding: 3px 6px; border-radius: 8px; font-size: 13px }
.suggestions li:hover { background: var(--desk) }
.suggestions li button { width: 4.6rem }

.move { display: grid; flex: 1; grid-template-columns: minmax(0, 11rem) auto minmax(0, 1fr); align-items: center; gap: 8px }
.serving { display: flex; align-items: center; gap: 5px; white-space: nowrap }
.serving .letter + span { overflow: hidden; text-overflow: ellipsis }
.serving small { color: var(--muted-foreground); font-size: 11px }

.verdict { display: flex; align-items: center; justify-content: center; gap: 8px; min-height: 84px; text-align: center }
.verdict.success { font: italic 1.25rem var(--font-heading) }

.count .change {
  position: absolute;
  inset: 0;
  display: grid;
  place-items: center;
  border-radius: inherit;
  background: var(--primary);
  color: var(--primary-foreground);
  font-size: 11px;
  font-weight: 600;
}

@media (max-width: 700px) {
  .move { grid-template-columns: auto minmax(0, 1fr); gap: 2px 6px; padding-block: 4px }
  .move > :first-child { grid-column: 1 / -1 }
}

.setup {
  display: grid;
  grid-template-columns: minmax(0, 2fr) minmax(0, 3fr);
  align-items: start;
  gap: 16px;
  max-width: 1120px;
  margin-inline: auto;
}

.setup > :is(h1, .settings) { grid-column: 1 / -1 }

.settings { display: flex; flex-wrap: wrap; gap: 12px 16px }
.settings label { flex: 1 1 9rem; margin: 0 }
.settings label:first-child { flex: 4 1 16rem }
.settings .balancing { flex-basis: 100% }

.roster td { height: auto; padding-block: 4px }
.roster .multi-select { min-width: min(17rem, 45vw) }

.named { display: flex; align-items: center; gap: 8px }
.named small { flex: none }
.named input { width: 100%; min-width: 6rem }

/* The lists read as text until they're pointed at. */
.named input:not(:hover, :focus), .roster .multi-select:not(:hover, :focus-within) {
  border-color: transparent;
  background: none;
  box-shadow: none;
}

.add-form { display: grid; grid-template-columns: minmax(0, 1fr) auto; align-items: start; gap: 8px; margin-top: 12px }
.add-form textarea { min-height: 0; resize: none }
.add-form p { grid-column: 1 / -1 }

@media (max-width: 860px) {
  .setup { grid-template-columns: minmax(0, 1fr) }
}

.printable .screen-head select { width: auto }

.paper { background: white; color: #211d1f }

@media screen {
  .printable { display: grid; grid-template-columns: minmax(0, 1fr); gap: 16px; max-width: 1120px; margin-inline: auto }
  .sheets { display: grid; grid-template-columns: repeat(auto-fill, minmax(min(100%, 320px), 1fr)); gap: 20px }
  .paper { padding: 24px; border-radius: 3px; box-shadow: 0 1px 2px #0002, 0 6px 16px #0001 }
}

/* A sheet is sized in ems, so that it scales up to fill its page. */
.sheet { display: flex; flex-direction: column; gap: 1em; font-size: 12px }
.sheet header { display: flex; align-items: start; justify-content: space-between }
.sheet h2 { font-size: 1.6em; font-style: italic; font-weight: 400 }
.sheet header strong { padding: 0.1em 0.5em; border: 1.5px solid; border-radius: 0.3em; font-size: 1.6em }
.sheet ol { flex: 1; margin: 0; padding: 0; list-style: none }

.sheet li {
  display: grid;
  grid-template-columns: 1em 8em 1fr;
  align-items: center;
  gap: 0.6em 0.8em;
  margin: 0;
  padding-block: 0.5em;
  break-inside: avoid;
}

.sheet li em { grid-column: 2 / -1 }

.blanks { display: grid; grid-template-columns: 2fr 1fr; gap: 1em; color: #6a6365 }
.blanks span { border-bottom: 1px solid #999 }

.blotter {
  padding: 0.2em 0.6em;
  border: 1px solid #777;
  border-radius: 0.15em 2.5em 2.5em 0.15em / 0.15em 1em 1em 0.15em;
  font-size: 1.6em;
  letter-spacing: 0.08em;
}

.impressions { height: 1.9em; margin-top: 1.6em; border-block: 1px dotted #999 }

.pause {
  display: flex;
  grid-column: 2 / -1;
  align-items: center;
  justify-content: center;
  gap: 0.5em;
  padding: 0.2em;
  border: 1px dashed;
  border-radius: 0.4em;
  color: #6b2d5c;
  font-weight: 600;
}

.edition { color: #6a6365; font-size: 0.85em }

/* A name may have nowhere to break, and its ending may be all that tells it from another. */
.key { overflow-wrap: anywhere }
.key header { display: flex; flex-wrap: wrap; align-items: start; justify-content: space-between; gap: 8px }
.key .served-badge { margin: 3px 0 0 auto }
.key .away-list { margin-top: 12px }
.key h2 { font-size: 1.4rem }
.key h3 { margin: 20px 0 8px; font: italic 1.15rem var(--font-heading) }

.key header strong {
  padding: 3px 10px;
  border: 2px solid;
  border-radius: 4px;
  color: #a3362b;
  font-size: 12px;
  letter-spacing: 0.08em;
  text-transform: uppercase;
}

.blotters { display: grid; grid-template-columns: repeat(auto-fill, minmax(13rem, 1fr)); gap: 10px 20px }
.blotters div { display: block; break-inside: avoid }
.blotters .long-name { grid-column: 1 / -1 }
.blotters dt { display: flex; align-items: baseline; gap: 6px; color: inherit }
.blotters dd { margin-inline-start: 26px; font-weight: 600; word-spacing: 0.3em }

.trays { --row-background: white }
.trays th { background: white }
.trays td { min-width: 0; height: auto; padding-block: 6px }

/* The trays fit the paper's width, since scrolling them would hide the ends of names. */
.trays { margin-inline: 0; padding-inline: 0 }
.trays table { width: 100%; min-width: 0; table-layout: fixed }
.trays :is(td, th) { padding-inline: 0 clamp(6px, 3vw - 6px, 20px) }
.trays .badge { flex-wrap: wrap; max-width: 100%; height: auto; padding-inline: 3px; font-size: min(1em, 12px); white-space: normal }

@media print {
  :root, body { background: white }

  .floating-panel { display: none !important }

  /* Anything else might name a scent, so the sheets and the key are printed alone. */
  body > :not(.app),
  .app > :not(main),
  .app > main > :not([role="tabpanel"]),
  .printable > :not(.sheets, .paper) { display: none !important }

  [role="tabpanel"], .paper * { outline: none !important }

  .sheet { font-size: 13pt }
  .sheet:has(li:nth-child(6)) { font-size: 9.5pt }
  .trays tr { break-inside: avoid }
  .trays:has(th:nth-child(6)) :is(td, th) { padding-inline: 0 4px; font-size: 8pt }
  .paper + .paper { break-before: page }
}

:root {
  --font-size: 14px;
  --font-heading: "Iowan Old Style", "Palatino Linotype", Palatino, Georgia, "Liberation Serif", serif;
  --radius: 8px;
  --desk: light-dark(#f7f3ec, #171415);
  --surface: light-dark(#fffefb, #211d1f);
  --rule: light-dark(#e5ddd1, #3a3436);
  --excluded: light-dark(#a3362b, #f0a097);
}

@media screen {
  :root, body { background: var(--desk) }
  .app > main { max-width: 1680px; margin-inline: auto; padding: 20px 24px 48px }
}

h1, h2, p { margin-block: 0 }
h1 { font-size: 1.75rem; font-weight: 500; overflow-wrap: anywhere }
h2 { font: 600 1.2rem / 1.3 var(--font-heading) }

.top-bar {
  display: flex;
  flex-wrap: wrap;
  align-items: center;
  gap: 0 32px;
  min-height: 52px;
  padding: 0 24px;
  border-bottom: 1px solid var(--rule);
  background: var(--surface);
}

.wordmark {
  display: flex;
  align-items: center;
  gap: 8px;
  color: var(--primary-text);
  font: italic 1.2rem var(--font-heading);
}

.top-bar [role="tablist"] { align-self: stretch; border: 0; box-shadow: none }
.top-bar [role="tab"] { height: auto; min-height: 44px }
.app [role="tabpanel"] { margin: 0; padding: 0 }
.app > main > .alert { margin-bottom: 16px }
.alert.unread { display: flex; flex-wrap: wrap; align-items: center; gap: 8px 16px }
.unread p { flex: 1 1 20rem }
.unread .row { --gap: 4px }
.top-actions { display: flex; gap: 2px; margin-inline-start: auto }

.screen-head {
  display: flex;
  flex-wrap: wrap;
  align-items: center;
  justify-content: space-between;
  gap: 12px;
}

.tile {
  min-width: 0;
  padding: 12px 14px 14px;
  border: 1px solid var(--rule);
  border-radius: 12px;
  background: var(--surface);
  --row-background: var(--surface);
}

.tile > header {
  display: grid;
  grid-template-columns: 1fr auto;
  align-items: baseline;
  gap: 0 8px;
  margin-bottom: 6px;
}

.tile > header p { grid-column: 1 / -1; color: var(--muted-foreground); font-size: 12px }

.letter {
  display: inline-grid;
  flex: none;
  place-items: center;
  width: 20px;
  height: 20px;
  border-radius: 50%;
  background: oklch(0.83 0.11 var(--hue));
  color: oklch(0.25 0.05 var(--hue));
  font-size: 11px;
  font-weight: 700;
  line-height: 1;
}

.pause-mark { display: inline-flex; flex: none; font-size: 11px }

/* It has an outline and no fill, so that it prints in black and white. */
.badge.excluded-badge { border: 1.5px solid; background: none; color: var(--excluded); font-weight: 700 }

@media screen and (max-width: 700px) {
  .app > main { padding-inline: 12px }
  .top-bar { gap: 0; padding: 6px 12px 0 }
  .top-bar [role="tablist"] { flex-basis: 100%; order: 1 }
  .wordmark { font-size: 1rem }
  .top-actions { gap: 0 }
  .top-actions > button { gap: 0; width: 32px; min-width: 0; padding-inline: 0 }

  /* The words stay for screen readers. */
  .top-actions > button > span { font-size: 0 }
}

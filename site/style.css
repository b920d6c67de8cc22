@import "stet/look";

@palette { color: #c8372d; gray: warm }

:root {
  --ink: #35283a;
  --paper: #fffaf0;
  --font-heading: Georgia, "Liberation Serif", serif;
  --radius: 12px;
}

main {
  display: grid;
  grid-template: minmax(0, 1fr) auto / minmax(0, 1fr);
  height: 100dvh;
  color: var(--ink);
}

#yard {
  grid-area: 1 / 1;
  width: 100%;
  height: 100%;
  outline: none;
  cursor: grab;
  touch-action: none;
  user-select: none;
}

#yard.dragging { cursor: grabbing }
#yard.watched { cursor: default }

.dock {
  display: grid;
  gap: 10px;
  padding: 10px 8px 12px;
  background: var(--ink);
  color: var(--paper);
}

.narration {
  display: flex;
  align-items: center;
  justify-content: center;
  gap: 12px;
  height: 1.3em;
  font: italic 1.1rem/1.3 var(--font-heading);
  text-align: center;
}

.narration p { margin: 0 }
.narration button, .narration .aim { flex: none; color: #ffc933; font: inherit }

@media (max-width: 820px) {
  /* There's always room for two lines, so that the yard doesn't jump. */
  .narration { height: 2.6em; font-size: 1rem }
  .narration .aim { width: 5.6em; font-size: 0.85em }
}

/* A phone on its side has no height to spare, so the dock stands beside the yard. */
@media (max-height: 520px) and (orientation: landscape) {
  main { grid-template: minmax(0, 1fr) / minmax(0, 1fr) 180px }
  .dock { grid-template-rows: auto minmax(0, 1fr); gap: 4px; padding: 6px 8px }
  .narration { flex-direction: column; gap: 0; height: 5.2em; font-size: 0.85rem }
  .narration .aim { width: auto }
}

/* The header lets drags through to the yard beneath it. */
header {
  grid-area: 1 / 1;
  z-index: 1;
  display: flex;
  align-items: start;
  justify-content: space-between;
  gap: 8px;
  align-self: start;
  padding: 14px;
  pointer-events: none;
  user-select: none;
}

hgroup {
  padding: 10px 16px;
  border: 2px solid var(--ink);
  border-radius: var(--radius);
  background: var(--paper);
  rotate: -1.5deg;
}

h1 { max-width: 7.6em; margin-bottom: 6px; font-size: 1.45rem; line-height: 1.05 }
p { margin: 0; color: var(--ink); font-size: 0.85rem; line-height: 1.35 }

#air { font-style: italic }

#replay {
  display: inline-block;
  margin-inline-start: 0.2em;
  padding: 0 0.5em;
  border-radius: 1em;
  background: #c8372d;
  color: var(--paper);
}

/* Each tool has a spot that depends only on the window, and stays empty while the tool is away. */
.tools {
  display: grid;
  flex: none;
  grid-template-areas: "previous next restart album mute help";
  grid-auto-columns: 40px;
  grid-auto-rows: 1fr;
  gap: 6px;
}

.tools > * {
  width: 40px;
  height: 40px;
  border: 2px solid var(--ink);
  border-radius: 50%;
  background: var(--paper);
  color: var(--ink);
  pointer-events: auto;
}

.previous { grid-area: previous }
.next { grid-area: next }
.restart, .pause { grid-area: restart }
.open-album, .stop { grid-area: album }
.mute { grid-area: mute }
.open-help { grid-area: help }

.tools > :hover { background: #ffc933 }

header > * { transition: opacity 0.4s }
.faint:not(:has(:focus-visible)) { opacity: 0.35 }

@media (max-width: 820px), (max-height: 560px) {
  header { padding: 8px }
  hgroup { padding: 6px 10px }
  h1 { margin-bottom: 2px; font-size: 1.1rem }
  p { font-size: 0.75rem }
  .tools { grid-template-areas: "previous next restart" "album mute help" }
}

@media (max-height: 520px) and (orientation: landscape) {
  hgroup { max-width: 112px; padding: 5px 8px }
  h1 { font-size: 0.85rem }
  p { font-size: 0.68rem }
  .tools { grid-template-areas: "previous" "next" "restart" "album" "mute" "help" }
}

/* Three across would squeeze the sign, and six down need 310 pixels on a touch screen. */
@media (width < 350px), (height < 310px) {
  .tools { grid-template-areas: "previous next" "restart album" "mute help" }
}

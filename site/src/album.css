/* The header and the footer stay put, and the leaves scroll between them. */
.album {
  display: grid;
  grid-template: auto minmax(0, 1fr) auto / minmax(0, 1fr);
  width: min(96vw, 1180px);
  max-width: none;
  height: min(96dvh, 760px);
  max-height: none;
  padding: 0;
  overflow: hidden;
  border: 2px solid var(--ink);
  background: var(--paper);
  color: var(--ink);
}

.album::backdrop { background: rgb(30 20 40 / 0.5) }

header, footer { display: flex; align-items: center; gap: 6px 14px; margin: 0; padding: 10px 16px }
h2 { flex: none; margin: 0; outline: none; font: 700 1.6rem var(--font-heading) }
#cleared { flex: 1; margin: 0; font: italic 1.1rem var(--font-heading) }

.icon { width: 40px; height: 40px; border: 2px solid var(--ink); border-radius: 50% }
.icon, .offers button, form button { background: var(--paper); color: var(--ink) }
form button, form input { height: 40px; border: 2px solid var(--ink) }
.album button:not([aria-disabled="true"]):hover { background: #ffc933 }

ul {
  display: grid;
  grid-template-columns: repeat(6, minmax(0, 1fr));
  align-content: start;
  gap: 14px;
  margin: 0;
  padding: 16px;
  overflow-y: auto;
  scroll-padding: 16px;
  border-block: 2px solid var(--ink);
  background: #eadfc8;
  list-style: none;
}

li {
  display: flex;
  flex-direction: column;
  gap: 6px;
  margin: 0;
  padding: 7px;
  border: 2px solid var(--ink);
  border-radius: 6px;
  background: var(--paper);
}

li[aria-current="true"] { box-shadow: 0 0 0 4px #ffc933 }

/* Until it has a portrait, the mount shows a hint of the tree's season. */
.mount { position: relative; display: grid; place-items: center; aspect-ratio: 4 / 3 }
.mount :global(svg) { width: 44px; height: 44px; stroke-width: 1.25 }
.apple { background: #fde2e6; color: #d9819c }
.oak { background: #dfeecb; color: #5fa060 }
.maple { background: #fdebc8; color: #d98a35 }
.birch { background: #dfe6f4; color: #7f97bf }

hgroup { display: grid; grid-template-columns: 1fr auto; align-items: center; gap: 0 4px }
h3 { margin: 0; font: 700 1rem/1.4 var(--font-heading); white-space: nowrap }
hgroup p { margin: 0; color: var(--ink); font-size: 0.8rem }
hgroup .name { grid-column: 1 / -1 }
hgroup .result { padding: 0 6px; border-radius: 1em; background: #6c60ae; color: var(--paper) }
hgroup .won { background: #3f6b48 }

.offers { display: grid; grid-template-columns: 1fr 1fr; gap: 4px }

.offers button {
  min-width: 0;
  height: 34px;
  padding: 0;
  border: 1.5px solid var(--ink);
  border-radius: 8px;
  font-size: 0.78rem;
  white-space: nowrap;
}

.offers .play { background: #ffe9a8 }
.offers > :nth-child(odd):last-child { grid-column: 1 / -1 }

footer { flex-wrap: wrap; justify-content: space-between }
footer p { margin: 0; color: #c8372d }
nav, form { display: flex; flex-direction: row; align-items: center; gap: 6px; margin: 0 }
#page { min-width: 5.4em; font: 700 1rem var(--font-heading); text-align: center }
input { width: 6em }

@media (max-width: 1100px) {
  ul { grid-template-columns: repeat(4, minmax(0, 1fr)) }
}

@media (max-width: 760px) {
  ul { grid-template-columns: repeat(3, minmax(0, 1fr)); gap: 8px; padding: 8px }
}

@media (max-width: 540px) {
  ul { grid-template-columns: repeat(2, minmax(0, 1fr)) }
  li { padding: 4px }
  header, footer { gap: 4px 10px; padding: 8px }
  h2 { font-size: 1.3rem }
  #cleared, #page { font-size: 0.9rem }
  .offers button { font-size: 0.72rem }
  nav, form { gap: 3px }
  form button { padding-inline: 8px }
  input { width: 4.9em; padding-inline: 6px }
  footer p { order: -1; width: 100%; text-align: center }
}

@media (max-height: 520px) and (orientation: landscape) {
  header, footer { padding-block: 4px }
  ul { grid-template-columns: repeat(auto-fill, minmax(148px, 1fr)) }
}

/* The portrait is as large as the window's height allows, with the buttons under it. */
.ending {
  width: min(94vw, (100dvh - 130px) * 1.17, 860px);
  min-width: min(94vw, 330px);
  max-width: none;
  padding: 0 0 14px;
  border: 2px solid var(--ink);
  border-radius: 6px;
  background: var(--paper);
}

.ending::backdrop { background: rgb(30 20 40 / 0.5) }

canvas { display: block; width: 100% }

.note { margin: 0 14px 10px; font: italic 1rem var(--font-heading); text-align: center }

footer {
  display: flex;
  flex-wrap: wrap;
  justify-content: center;
  gap: 8px;
  margin: 4px 0 0;
}

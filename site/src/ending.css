/* The portrait is as large as the window's height allows, with the buttons under it. */
.ending {
  width: min(94vw, (100dvh - 130px) * 1.17, 860px);
  min-width: min(94vw, 330px);
  max-width: none;
  max-height: 98dvh;
  padding: 0 0 14px;
  border: 2px solid var(--ink);
  border-radius: 6px;
  background: var(--paper);
}

.ending::backdrop { background: rgb(30 20 40 / 0.5) }

canvas { display: block; width: 100% }

footer { display: block; margin: 4px 8px 0 }
.buttons { display: flex; flex-wrap: wrap; justify-content: center; gap: 8px }
p { margin: 0 0 8px; font: italic 1rem/1.25 var(--font-heading); text-align: center }
p[role="status"] { margin: 0 }
p[role="status"]:not(:empty), input { margin-top: 8px }
input { width: 100% }

/* In a low window there's no room under it, so the buttons stand beside it. */
@media (max-height: 680px) and (orientation: landscape) {
  .ending {
    display: grid;
    grid-template-columns: minmax(0, 1fr) 230px;
    align-items: center;
    width: min(96vw, (100dvh - 24px) * 1.17 + 230px);
    padding: 0;
  }

  footer { margin: 8px 10px 8px 0 }
  .buttons { display: grid; grid-template-columns: 1fr 1fr; gap: 6px }
  .buttons > :global(*) { padding-inline: 4px }
  p { font-size: 0.85rem }
}

.tray {
  display: grid;
  grid-template-columns: repeat(5, minmax(0, 172px));
  justify-content: center;
  gap: 10px;
}

.slot {
  position: relative;
  display: flex;
  align-items: center;
  justify-content: start;
  gap: 6px;
  height: 60px;
  padding: 0 8px;
  border-radius: var(--radius);
  background: var(--paper);
  color: var(--ink);
  text-align: start;
  cursor: pointer;
  transition: translate 0.15s, background 0.25s;
}

.slot:focus-visible { outline: 3px solid white; outline-offset: 2px }
.slot[aria-pressed="true"] { background: #ffc933; translate: 0 -4px }
.slot[aria-disabled="true"] { background: #54465a; color: var(--paper); cursor: default; opacity: 1 }
.slot.watched { cursor: default }
.slot.stuck { background: #3f6b48 }

canvas { flex: none; width: 50px; height: 50px }
.caption { display: grid; line-height: 1.2; white-space: nowrap }
strong { font: 700 1rem var(--font-heading) }
.place { font-size: 0.8rem }

meter {
  position: absolute;
  inset: auto 10px 3px 64px;
  width: auto;
  height: 6px;
  background: rgb(0 0 0 / 0.3);
}

meter::-webkit-meter-bar { height: 6px; border: 0; background: none }
meter::-webkit-meter-optimum-value { background: #ffc933 }
meter::-moz-meter-bar { background: #ffc933 }

@media (max-width: 820px) and (not ((max-height: 520px) and (orientation: landscape))) {
  .tray { gap: 5px }
  .slot { flex-direction: column; gap: 0; height: 88px; padding: 3px 0; text-align: center }
  canvas { width: 44px; height: 44px }
  strong { font-size: 0.76rem }
  .place { font-size: 0.66rem }
  meter { inset: auto 8px 4px }
}

@media (max-height: 520px) and (orientation: landscape) {
  .tray { grid-template: repeat(5, minmax(0, 52px)) / 1fr; gap: 4px; min-height: 0 }
  .slot { height: auto; min-height: 0 }
  .slot[aria-pressed="true"] { translate: -4px 0 }
  canvas { width: 36px; height: 36px }
  strong { font-size: 0.85rem }
  .place { font-size: 0.72rem }
  meter { inset: auto 10px 1px 50px; height: 4px }
}

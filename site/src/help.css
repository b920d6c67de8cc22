.help { width: min(94vw, 36rem); border: 2px solid var(--ink); background: var(--paper) }
h2 { outline: none; font: 700 1.6rem var(--font-heading) }
h3 { margin-top: 1rem; font: 700 1.15rem var(--font-heading) }
p, ul { margin-block: 0.7rem }
li { margin-block: 0.25rem }
.breeze { margin-block: 1rem 0; font-weight: 700 }
.breeze + p { margin-top: 0.2rem }
.keys { display: block; columns: 3; font-size: 0.85rem }

@media (max-width: 600px) {
  .keys { display: none }
}

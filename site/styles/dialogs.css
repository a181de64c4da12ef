.game dialog { width: 38rem; max-width: calc(100vw - 1rem); border: 3px solid var(--ink); border-radius: 20px; background: var(--paper) }
.game dialog h2 { font: italic 700 1.7rem var(--font-heading); outline: none }

.help { font-size: 0.95rem }
.help h3 { margin: 0.9rem 0 0; font-size: 1.15rem; font-weight: 700 }
.help :is(p, dl) { margin: 0.4rem 0 0; color: var(--ink) }
.help code { white-space: nowrap }
.lessons { display: grid; grid-template-columns: auto 1fr; gap: 0.15rem 1rem }
.lessons dt { color: var(--faint-ink) }
.lessons dd { margin: 0; font: italic 1.05rem / 1.35 var(--font-heading) }

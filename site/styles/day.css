.scoreboard, .menu-bar {
  display: flex;
  gap: 0.75rem;
  align-items: center;
  padding: 0.3rem 0.6rem 0.4rem 0.5rem;
  background: var(--ink);
  color: #e6dbd0;
  font-size: 0.9rem;
  white-space: nowrap;
}

.scoreboard ol { display: flex; flex-wrap: wrap; margin: 0; padding: 0; list-style: none }
.scoreboard li { display: flex; gap: 0.4rem; margin: 0; padding: 0.1rem 0.7rem; border-radius: 1rem }
.scoreboard li[aria-current="step"] { background: var(--sponge); color: var(--ink); font-weight: 700 }
.scoreboard p { flex: none; margin: 0 0 0 auto }
:is(.scoreboard, .menu-bar) button { flex: none; height: 1.65rem; min-height: 0; border: 1px solid; border-radius: 1rem; outline-color: var(--sponge); background: none; color: inherit }
:is(.scoreboard, .menu-bar) button:hover { color: var(--sponge) }
.scoreboard p b { color: var(--sponge); font-size: 1.1rem }

.menu-bar { padding: 0 0.6rem 0.3rem 1.2rem }
.menu-bar strong { color: var(--sponge) }
.menu-bar button { margin-left: auto }

.review ol { padding: 0; list-style: none }
.review li { display: flex; gap: 1rem; align-items: center; justify-content: space-between; margin: 0; padding: 0.4rem 0; border-bottom: 2px dotted #d8cab0 }
.review small { display: block; color: var(--faint-ink) }
.review q { font: italic 1.1rem / 1.25 var(--font-heading) }
.review .muddled q { color: var(--faint-ink); text-decoration: line-through }
.review .badge { align-self: center; margin-right: auto }
.review .set-menu strong { margin-right: auto }
.rank { padding: 0.6rem; border-radius: 0.7rem; background: var(--sponge); font: 700 1.3rem var(--font-heading); text-align: center }

@media (max-width: 640px) {
  .scoreboard, .menu-bar { column-gap: 0.4rem; font-size: 0.8rem }
  /* It's no taller on two lines than on one, so the count of remarks can't move what's below. */
  .menu-bar { padding-left: 0.6rem; line-height: 1; white-space: normal }
  :is(.scoreboard, .menu-bar) button { padding-inline: 0.5rem; font-size: inherit }
  .scoreboard { flex-wrap: wrap; row-gap: 0.2rem; justify-content: end }
  .scoreboard li:not([aria-current="step"]) { display: none }
}

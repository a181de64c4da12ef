.balloon {
  position: absolute;
  bottom: 68%;
  left: 4%;
  min-width: 44%;
  max-width: 92%;
  margin: 0;
  padding: 0.5em 1em;
  border: 3px solid var(--ink);
  border-radius: 1.1em;
  background: white;
  font: italic 700 3cqw / 1.2 var(--font-heading);
  text-align: center;
  text-wrap: balance;
  user-select: text;
  transform-origin: 23cqw 200%;
  animation: blurt 0.45s 0.7s backwards cubic-bezier(0.3, 1.5, 0.5, 1);
}

.balloon::after {
  position: absolute;
  top: 100%;
  left: 21cqw;
  width: 1.3em;
  height: 1.3em;
  border: solid var(--ink);
  border-width: 0 3px 3px 0;
  background: linear-gradient(135deg, transparent 46%, white 46%);
  content: "";
  transform: translateY(-46%) rotate(45deg);
}

@keyframes blurt {
  from { opacity: 0; transform: scale(0.1) }
}

.verdict header { display: flex; flex-wrap: wrap; gap: 0.3rem 1rem; align-items: center; justify-content: space-between }
.verdict .words li { animation: plop 0.3s backwards }
.verdict .words .marked .word { border-color: var(--wrong); background: var(--wrong); color: white; rotate: -4deg }
.verdict .words .marked .blank { border-color: var(--wrong); rotate: -4deg }
.verdict .pointer { color: var(--wrong); font-size: 0.8rem; font-weight: 700; text-align: center }

.brace {
  height: 1.05rem;
  margin-top: 3px;
  background: #1f6f78;
  color: white;
  font-size: 0.72rem;
  font-weight: 700;
  line-height: 1.05rem;
}

.brace.opens { margin-left: 3px; border-radius: 0.5rem 0 0 0.5rem }
.brace.closes { margin-right: 3px; border-radius: 0 0.5rem 0.5rem 0 }
/* A label widens its word if it has to, since the rest of its bar may be on the next line. */
.brace span { display: block; width: max-content; padding-inline: 0.45rem }

.sum { display: flex; flex-wrap: wrap; gap: 0.2rem 0.55rem; align-items: baseline; font-size: 1.25rem }
/* A sum that's too long for one line breaks before the ×. */
.product { display: flex; gap: inherit; align-items: baseline }
.term { display: flex; flex-direction: column; align-items: center; line-height: 1.2 }
.term small { color: var(--faint-ink); font-size: 0.78rem }
.term:last-child b { padding: 0 0.5rem; border-radius: 0.5rem; background: var(--sponge) }
.verdict .earlier { font-weight: 700 }
.onward { display: flex; flex: none; gap: 0.75rem }
.seconds { display: flex; flex-direction: column; text-align: center }
.seconds button { height: 3rem; background: #f1e6cd }
.seconds small { color: var(--faint-ink); font-size: 0.78rem }
.verdict button.primary { height: 3rem; padding-inline: 1.4rem; font-size: 1.05rem; font-weight: 700 }

@media (min-width: 641px) {
  .verdict footer:has(.sum) { flex-wrap: wrap }
  .onward { margin-left: auto }
}

@media (max-width: 640px) {
  .balloon { bottom: 66%; padding: 0.4em 0.7em; font-size: 4.6cqw }
  .onward { gap: 0.5rem }
  .verdict .onward button.primary { flex: 1; min-width: 0; padding-inline: 0.5rem; white-space: normal }
  .sum { column-gap: 0.25rem; justify-content: center; font-size: 1.05rem }
}

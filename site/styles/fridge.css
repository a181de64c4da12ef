.fridge { display: flex; flex-direction: column; gap: 4px; min-width: 0 }

.freezer, .door {
  padding: 0.8rem 0.9rem 0.8rem 1.9rem;
  border: 3px solid var(--ink);
  background: linear-gradient(90deg, #c9e9e2, #dcf3ee 25%, #bfe2db);
}

.freezer { position: relative; border-radius: 40px 40px 8px 8px; text-align: center }
.door { flex: 1; overflow: hidden auto; border-radius: 8px 8px 20px 20px; outline: none; scrollbar-width: thin }

/* These are the handles of the two doors. */
.freezer::before, .freezer::after {
  position: absolute;
  left: 0.5rem;
  width: 0.75rem;
  border: 2px solid var(--ink);
  border-radius: 1rem;
  background: #f2f5f7;
  content: "";
}

.freezer::before { bottom: 0.5rem; height: 2rem }
.freezer::after { top: calc(100% + 1.3rem); height: 6rem }

.freezer h2 { margin: 0; font: 900 1.45rem / 1.6 var(--font-sans); white-space: pre }
.freezer h2 span { display: inline-block; color: var(--plastic); text-shadow: 0 2px 0 #0003; rotate: calc(var(--tilt) * 6) }
.freezer p { margin: 0; font-size: 0.85rem }

:is(.freezer h2, .door ol, .spare-magnets) > * { --plastic: #d13f34; --tilt: -1.2deg }
:is(.freezer h2, .door ol, .spare-magnets) > :nth-child(4n + 2) { --plastic: #2a5aa8; --tilt: 1deg }
:is(.freezer h2, .door ol, .spare-magnets) > :nth-child(4n + 3) { --plastic: #c76a00; --tilt: -0.5deg }
:is(.freezer h2, .door ol, .spare-magnets) > :nth-child(4n) { --plastic: #2c7040; --tilt: 1.4deg }

.door ol {
  display: grid;
  grid-template-columns: repeat(auto-fill, minmax(12rem, 1fr));
  gap: 0.8rem;
  margin: 0.2rem 0 0;
  padding: 0;
  list-style: none;
}

.door > p { margin: 2.5rem 0.5rem 0; font: italic 1.05rem / 1.4 var(--font-heading); text-align: center }
.left-out { margin: 0 0 1rem; padding: 0.4rem 0.6rem; border: 2px solid var(--wrong); border-radius: 0.5rem; background: var(--paper); font-size: 0.85rem }

.note {
  position: relative;
  margin: 0;
  padding: 0.7rem 0.3rem 0.1rem 0.7rem;
  background: var(--paper);
  box-shadow: 0 2px 4px #0004;
  rotate: var(--tilt);
}

.note.latest { background: #fff0ad; animation: plop 0.4s 1.2s backwards }
.note blockquote { margin: 0; padding: 0; border: 0; color: inherit; font: italic 0.98rem / 1.2 var(--font-heading) }
.note footer { display: flex; gap: 3px; align-items: center; font-size: 0.85rem }
.note footer b { margin-right: 0.25rem }
.note button { color: var(--faint-ink) }
.note button:first-of-type { margin-left: auto }
.quoted { display: flex; gap: 3px; padding-block: 0.3rem; border-radius: 0.3rem }
.dot { width: 0.65rem; height: 0.65rem; border-radius: 50%; background: var(--voice) }

.magnet {
  width: 1.1rem;
  height: 1.1rem;
  border: 2px solid var(--ink);
  border-radius: 50%;
  background: radial-gradient(circle at 35% 30%, #fffa 12%, var(--plastic) 32%);
}

.note .magnet { position: absolute; top: -0.5rem; left: calc(50% - 0.55rem) }
.spare-magnets { display: flex; gap: 0.6rem; justify-content: center }
.spare-magnets .magnet { margin-top: 1.2rem }
.spare-magnets .magnet:nth-child(even) { margin-top: 1.7rem }

/* Beside the game, the fridge takes the game's height, and its door scrolls if it has to. */
@media (min-width: 960px) {
  .door { flex-basis: 0; min-height: 0 }
}

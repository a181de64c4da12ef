.panel {
  display: flex;
  flex: 1;
  flex-direction: column;
  gap: 0.6rem;
  justify-content: space-between;
  min-height: 13rem;
  padding: 0.8rem 1.25rem 1.1rem;
  outline: none;
}

.panel p, .panel h2 { margin: 0 }
.panel h2 { font-size: 1.3rem; font-weight: 700 }
.panel footer { display: flex; gap: 0.75rem 1.25rem; align-items: center; justify-content: space-between }
.panel footer button { flex: none }
.panel mark { padding: 0.1em 0.4em; border-radius: 0.4em; background: var(--sponge); font-weight: 700 }

.listening { gap: 0.4rem; justify-content: start }

#brief {
  display: flex;
  gap: 0.4rem 1rem;
  align-items: center;
  justify-content: space-between;
}

#brief p { font-size: 0.95rem; line-height: 1.3 }

/* There's room for the longest advice, since a page that shrank could scroll the buttons away. */
.prompts { min-height: 2lh }
.bonus { color: #1f6f78; font-size: 0.9rem; font-weight: 700 }
.advice { color: var(--faint-ink) }

.words { display: flex; flex-wrap: wrap; margin: 0 -3px; padding: 0; list-style: none }
.words li { position: relative; display: flex; flex-direction: column; margin: 0; padding-top: 1.15rem }
.words .who { position: absolute; top: 0.1rem; left: 0.5rem; color: var(--voice); font-size: 0.72rem; font-weight: 700 }

.words .word, .words .blank {
  min-width: 2.6rem;
  height: 2.2rem;
  margin: 0 3px;
  padding: 0 0.6rem;
  border: 2px solid var(--voice);
  border-radius: 0.8rem;
  background: var(--pale-voice);
  font-size: 1.05rem;
  font-weight: 700;
  line-height: 1.9rem;
  text-align: center;
}

.words .word { animation: plop 0.3s backwards }
.words .blank { border: 2px dashed #c4b69c }

@keyframes plop {
  from { opacity: 0; transform: translateY(-1rem) scale(0.6) }
}

.controls { display: flex; flex: none; gap: 0.75rem; align-items: center }
.controls button:not(.soak) { flex: none; width: 6.5rem; height: 3rem; padding-inline: 0; background: #f1e6cd }
.soak kbd { border-color: currentcolor; color: inherit; font-size: 0.8rem }

.soak {
  min-width: 14rem;
  height: 3.6rem;
  border: 3px solid var(--ink);
  border-radius: 1rem;
  background: var(--sponge);
  box-shadow: 0 5px 0 var(--ink);
  color: var(--ink);
  font-size: 1.2rem;
  font-weight: 700;
  touch-action: none;
  user-select: none;
  -webkit-touch-callout: none;
}

.soak[aria-pressed="true"] { background: #a8e0f7; box-shadow: 0 1px 0 var(--ink); translate: 0 4px }

@media (max-width: 640px) {
  .panel { padding: 0.8rem }
  .panel footer { flex-direction: column; align-items: stretch }
  .panel.listening { gap: 0.25rem; padding-top: 0.4rem }
  #brief { flex-direction: column; align-items: stretch }
  #brief p, .prompts { font-size: 0.9rem; line-height: 1.1875rem }
  .prompts { min-height: 3lh }
  .soak { flex: 1; min-width: 0; padding-inline: 0 }
}

@media (max-height: 480px) {
  #brief p .wide-only { display: none }
}

/* A small phone that's turned sideways has no room for the brief above the buttons. */
@media (max-width: 640px) and (max-height: 480px) and (orientation: landscape) {
  #brief { flex-direction: row; align-items: center }
  #brief > * { flex: 1 }
}

:root {
  --font-sans: ui-rounded, "Trebuchet MS", Arial, sans-serif;
  --font-heading: Georgia, "Times New Roman", serif;
  --font-size: 1rem;
  --radius: 10px;
  --ink: #33272a;
  --faint-ink: #6b5d5a;
  --paper: #fffdf6;
  --sponge: #ffd54a;
  --water: #4db3e0;
  --wrong: #c4271d;
}

.by-gran { --voice: #7a45a8; --pale-voice: #ecdcfa }
.by-mum { --voice: #b8325a; --pale-voice: #ffdbe4 }
.by-dad { --voice: #2c7040; --pale-voice: #d5f0d2 }
.by-zoe { --voice: #2a5aa8; --pale-voice: #d6e6ff }
.by-pip { --voice: #a9520a; --pale-voice: #ffe2bd }

/* The page mustn't shift sideways if it grows long enough for a scroll bar. */
html { overflow-y: scroll }
html, body { background: #f6ecd8 }

.game {
  margin: 0 auto;
  padding: 0.75rem 1.25rem 1.25rem;
  background: none;
  color: var(--ink);
}

.game > header {
  display: flex;
  flex-wrap: wrap;
  gap: 0.4rem 1rem;
  align-items: center;
  justify-content: space-between;
  margin-bottom: 0.75rem;
}

h1 { margin: 0; font-size: clamp(1.45rem, 3vw, 2rem); font-style: italic; font-weight: 700 }

.toolbar { display: flex; flex-wrap: wrap; gap: 0.25rem; align-items: center }
.toolbar .segmented { margin-right: 0.5rem; background: #e9dcc0 }
.toolbar .icon[aria-pressed="true"] { background: var(--paper); color: var(--ink) }

.room { display: grid; grid-template-columns: minmax(0, 1fr); gap: 1rem }

@media (min-width: 960px) {
  .room { grid-template-columns: minmax(0, 1fr) 17.5rem }
}

.play {
  display: flex;
  flex-direction: column;
  overflow: clip;
  min-width: 0;
  border: 3px solid var(--ink);
  border-radius: 20px;
  background: linear-gradient(var(--ink) 2rem, var(--paper) 0);
}

@media (max-width: 640px) {
  .game { padding: 0.5rem }
  .game > header { column-gap: 0.15rem }
  h1 { flex: 1; font-size: 1.2rem }
  .toolbar { display: contents }
  .toolbar .segmented { order: 1; width: 100%; margin: 0 }
  .toolbar .segmented button { flex: auto; font-size: 0.85rem }
}

@media (prefers-reduced-motion: reduce) {
  .game * { animation: none !important; transition: none !important }
}

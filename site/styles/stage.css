/* The picture's size is set in in_view.css. */
.stage {
  position: relative;
  container-type: inline-size;
  overflow-x: clip;
  margin-inline: auto;
  border-bottom: 3px solid var(--ink);
  user-select: none;
}

.stage > svg { display: block; max-width: none; height: auto }
.inked { stroke: var(--ink); stroke-width: 3; stroke-linecap: round; stroke-linejoin: round }

.bubble rect { fill: var(--pale-voice); stroke: var(--voice); stroke-width: 2.5 }
.bubble text { fill: var(--ink); font-size: 24px; font-weight: 700; text-anchor: middle }
.bubble.passing rect { fill: var(--voice) }
.bubble.passing text { fill: white }
.star { fill: var(--sponge); stroke: var(--ink); stroke-width: 2; stroke-linejoin: round }
.name-tag { fill: var(--voice); font-size: 19px; font-weight: 700 }
.gap-left { fill: none; stroke: var(--voice); stroke-width: 2; stroke-dasharray: 5 7; opacity: 0.5 }

.sinking { opacity: 0; animation: sink 0.5s ease-in }
@keyframes sink {
  from { opacity: 1 }
  to { opacity: 1; transform: translateY(220px) scale(0.15) }
}

.earshot { stroke: var(--ink); stroke-width: 4; stroke-dasharray: 0 11; stroke-linecap: round }
.funnel { fill: var(--water); opacity: 0; transition: opacity 0.12s }
.funnel.open { opacity: 0.45 }

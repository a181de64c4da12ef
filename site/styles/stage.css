/* The picture is only as large as leaves --below of the window's height for the topic and the buttons. */
.stage {
  --shape: 2.4;
  --below: 10rem;
  position: relative;
  container-type: inline-size;
  overflow-x: clip;
  width: min(100%, var(--shape) * (100svh - var(--below)));
  margin-inline: auto;
  border-bottom: 3px solid var(--ink);
  user-select: none;
}

.stage > svg { display: block; width: 100%; max-width: none; height: auto }
.inked { stroke: var(--ink); stroke-width: 3; stroke-linecap: round; stroke-linejoin: round }

.bubble rect { fill: var(--pale-voice); stroke: var(--voice); stroke-width: 2.5 }
.bubble text { fill: var(--ink); font-size: 24px; font-weight: 700; text-anchor: middle }
.bubble.passing rect { fill: var(--voice) }
.bubble.passing text { fill: white }
.star { fill: var(--sponge); stroke: var(--ink); stroke-width: 2; stroke-linejoin: round }
.name-tag { fill: var(--voice); font-size: 19px; font-weight: 700 }
.gap-left { fill: none; stroke: var(--voice); stroke-width: 2; stroke-dasharray: 5 7; opacity: 0.5 }

.sinking { opacity: 0; animation: sink 0.5s ease-in }
@keyframes sink {
  from { opacity: 1 }
  to { opacity: 1; transform: translateY(220px) scale(0.15) }
}

.earshot { stroke: var(--ink); stroke-width: 4; stroke-dasharray: 0 11; stroke-linecap: round }
.funnel { fill: var(--water); opacity: 0; transition: opacity 0.12s }
.funnel.open { opacity: 0.45 }

/* A phone shows only the part of the kitchen that's near the sponge, so the words stay legible. */
@media (max-width: 640px) {
  .stage { --shape: 1.28; --below: 9rem }
  .stage > svg { width: 187.5%; margin-left: -31% }
}

/* A phone that's turned sideways shows the whole kitchen. */
@media (max-height: 480px) and (orientation: landscape) {
  .stage { --shape: 2.4; --below: 7rem }
  .stage > svg { width: 100%; margin-left: 0 }
}

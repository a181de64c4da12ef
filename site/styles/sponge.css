.sponge { cursor: pointer; pointer-events: none; -webkit-touch-callout: none; transition: scale 0.35s cubic-bezier(0.3, 2.4, 0.5, 1) }
/* A touch's moves go to the shape that it began on, so that mustn't be one that's redrawn, as the eyes are. */
.sponge .flesh { pointer-events: auto }
.sponge .pore { fill: #e8b22a }
.sponge .stain { fill: var(--voice) }
.sponge .eyes { transform-origin: 0 -82px; animation: blink 5s infinite }
.sponge.is-soaking .body { animation: gulp 0.35s infinite alternate ease-in-out }
.sponge.is-wringing .body { animation: wring 0.6s infinite ease-in-out }

.droplet { fill: var(--voice); opacity: 0; animation: spray 0.6s ease-out }

@keyframes blink {
  0%, 95%, 100% { transform: none }
  97.5% { transform: scaleY(0.1) }
}

@keyframes gulp {
  to { transform: scale(0.95, 1.08) }
}

@keyframes wring {
  25% { transform: scale(0.55, 1.2) skewX(16deg) }
  50% { transform: scale(1.12, 0.7) }
  75% { transform: scale(0.55, 1.2) skewX(-16deg) }
}

@keyframes spray {
  from { opacity: 1 }
  to { opacity: 0.6; transform: translateY(-190px) }
}

.at-breakfast { --wall: #fdf1d6; --sky: #ffd9b8; --hill: #93c47d; --sun: #ffb347; --sun-at: -105px 22px }
.at-lunch { --wall: #fbf6e2; --sky: #b4e2fa; --hill: #7fc36b; --sun: #fff3a8; --sun-at: -70px -48px }
.at-tea { --wall: #fcebc8; --sky: #cfe6ea; --hill: #8dba62; --sun: #ffdf6b; --sun-at: 85px -42px }
.at-dinner { --wall: #f8dcc0; --sky: #f29a8e; --hill: #66795f; --sun: #ffd08a; --sun-at: 130px 30px }
.at-midnight { --wall: #d3d3ee; --sky: #232a58; --hill: #1d3b47; --sun: #f7f3dc; --sun-at: 110px -40px }

.kitchen * { transition: fill 1s, translate 1s, rotate 1s }
.wall { fill: var(--wall) }
.sky { fill: var(--sky) }
.hill { fill: var(--hill) }
.sun { fill: var(--sun); translate: var(--sun-at) }
.tiles { fill: color-mix(in srgb, var(--wall) 45%, #b5e0d8) }
.drip { fill: var(--water); opacity: 0; animation: drip 2.6s infinite ease-in }

@keyframes drip {
  0% { opacity: 0 }
  75% { opacity: 1; transform: translateY(4px) }
  100% { opacity: 1; transform: translateY(62px) }
}

.person .shirt { fill: var(--voice) }
.person .head { transform-origin: 0 -70px; transition: rotate 0.4s }
.person .open-mouth { fill: #7a2a30; transform-origin: 0 -96px }
.person.is-talking .head { animation: nod 0.7s infinite alternate ease-in-out }
.person.is-talking .open-mouth { animation: jabber 0.18s infinite alternate }
.person.is-laughing .head { animation: nod 0.22s 14 alternate ease-in-out }
.person.is-puzzled .head { rotate: -11deg }
.place-card rect { fill: var(--paper); stroke: var(--voice); stroke-width: 2.5 }
.place-card text { fill: var(--voice); font-size: 19px; font-weight: 700; text-anchor: middle }

@keyframes nod {
  from { transform: rotate(-4deg) }
  to { transform: rotate(4deg) translateY(-3px) }
}

@keyframes jabber {
  to { transform: scale(0.8, 0.3) }
}

@media (max-width: 640px) {
  .family { transform: translate(92px, 198px) scale(0.62) }
  .bottle { display: none }
}

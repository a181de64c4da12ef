import ./game
import ./listening_view { Listening }
import ./stage_view { Stage }
import ./verdict_view { Verdict }

fn press_key(event: KeyEvent) {
  if event.key != " " { return }
  event.prevent_default()
  if not event.repeat { game.hold(:keyboard(event.key)) }
}

view Page() {
  <main
    class="game light"
    on.keydown={press_key(event)}
    on.keyup={game.release(:keyboard(event.key))}
    on.pointerup={game.release(:pointer(event.id))}
    on.pointercancel={game.release(:pointer(event.id))}
  >
    <header>
      <h1>"The Eavesdropping Sponge"</h1>
    </header>
    <div class="play">
      <Stage/>
      if game.saying is some(said) { <Verdict said={said}/> } else { <Listening/> }
    </div>
  </main>
}

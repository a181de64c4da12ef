import widgets/dialog
import widgets/shortcuts { Command }
import widgets/toasts
import widgets/tooltips
import ./day { Day }
import ./day_view { DayReview, MenuBar, Scoreboard }
import ./dialogs
import ./diary { Diary }
import ./fridge { Fridge }
import ./fridge_view { FridgeDoor }
import ./game
import ./grips
import ./help_view { Help }
import ./in_view
import ./keepsakes
import ./listening_view { Listening }
import ./stage_view { Stage }
import ./toolbar_view { Toolbar }
import ./verdict_view { Verdict }

// No handler pins or unpins a note, except by way of these.
claim never uses Fridge.pin except [keepsakes.offer]
claim never uses Fridge.unpin except [keepsakes.take_down]
claim never uses Fridge.put_back except [keepsakes.take_down]

// No saved day is played until its words have been checked.
claim never uses Day.at except [Diary.checked_day]

type Shortcut = pause | let_pass | help

const commands = [
  Command { id: Shortcut.pause, label: "Pause or resume", keys: "p" },
  Command { id: Shortcut.let_pass, label: "Let a word pass, going word by word", keys: "right" },
  Command { id: Shortcut.help, label: "Show this help", keys: "?" },
]

var listener = shortcuts.Listener()

fn press_key(event: KeyEvent) {
  if event.key == " " { return press_space(event) }
  if event.repeat { return }
  match @listener.press(event, commands) {
    some(:pause) if game.wrung is none => game.toggle_pause()
    some(:let_pass) if game.wrung is none => game.let_word_pass()
    some(:help) => dialogs.open_help()
    else => {}
  }
}

fn press_space(event: KeyEvent) {
  if grips.has_tabbed_to_a_button() { return }
  event.prevent_default()
  if not event.repeat { game.hold(:keyboard(event.key)) }
}

fn close_help() {
  dialogs.close_help()
  in_view.return_to_play(game.wrung is not none)
}

view Page() {
  <main
    class="game light"
    on.keydown={press_key(event)}
    on.keyup={grips.release(:keyboard(event.key))}
    on.focusin={grips.note_focus()}
    on.pointerup={
      grips.note_click()
      grips.release(:pointer(event.id))
    }
    on.pointercancel={grips.release(:pointer(event.id))}
  >
    <header>
      <h1>"The Eavesdropping Sponge"</h1>
      <Toolbar/>
    </header>
    <div class="room">
      <div class="play">
        <Scoreboard/>
        <MenuBar/>
        <Stage/>
        if game.wrung is some(said) { <Verdict said={said}/> } else { <Listening/> }
      </div>
      <FridgeDoor/>
    </div>
    if dialogs.is_reviewing { <DayReview/> }
    if dialogs.is_reading_help {
      <Help on.close={close_help()}><shortcuts.Sheet commands={commands}/></Help>
    }
    <dialog.ConfirmDialog/>
    <toasts.ToastList/>
    <tooltips.Tooltips/>
  </main>
}

// What's holding the soak button down, and whether Space may.

// Several keys and fingers can hold the button at once, and it's down until they've all let go.
pub type Grip = keyboard(Text) | pointer(Int) | assisted

var held: List<Grip> = []

pub live is_holding = not @held.is_empty()

// Returns false if that key or finger was down already.
pub fn press(grip: Grip) -> Bool {
  if @held.has(grip) { return false }
  @held.push(grip)
  true
}

pub fn release(grip: Grip) { @held.retain(other => other != grip) }

pub fn release_all() { @held = [] }

// Space presses a button that someone has tabbed to. After a click on one, it goes on soaking.
var was_focus_clicked = false

// The window was left with the focus on a button, which will get it again when the player returns.
var will_focus_return = false

fn is_on_a_button() -> Bool {
  Window.find("button:not(#soak)", "id").any(((_, has_focus)) => has_focus)
}

pub fn has_tabbed_to_a_button() -> Bool { not @was_focus_clicked and is_on_a_button() }

pub fn note_focus() {
  if not @will_focus_return { @was_focus_clicked = false }
  @will_focus_return = false
}

// The focus can move just after a click: a finger's does, and a toast hands it back as it goes.
pub action note_click() {
  restart if running

  @was_focus_clicked = true
  await sleep(100ms)
  @was_focus_clicked = true
}

// A key that's let go in another window is never reported.
task let_go_on_leaving {
  loop {
    await Window.wait_for(["blur"])
    release_all()
    @will_focus_return = is_on_a_button()
  }
}

// Puts the focus, and the window, where the player needs them.

// The focus would go back to the button that opened a dialog, where Space would open it again.
pub fn return_to_play(is_wrung: Bool) {
  Window.focus(if is_wrung { "verdict" } else { "soak" })
}

// Scrolls to the start of a helping. styles/in_view.css says how this and the sizes work together.
pub fn show_talk_and_button() {
  // On a phone, the page may have been scrolled down to the end of a long verdict.
  Window.scroll("html", 0, 0)
  Window.scroll_into_view("brief")

  // The brief asks for room below it too, which it can't have at the cost of the talk.
  Window.scroll_into_view("stage")
}

// The dialogs that open over the game: the help, the day's review, and the question before a day is
// given up.
import widgets/dialog
import ./grips
import ./menu { Number }

pub var is_reading_help = false
pub var is_reviewing = false

pub fn open_help() {
  @is_reading_help = true
  grips.release_all()
}

pub fn close_help() { @is_reading_help = false }

pub fn open_review() { @is_reviewing = true }

pub fn close_review() { @is_reviewing = false }

pub fn agrees_to_give_up(number: Number?) -> Bool {
  await dialog.confirm(
    "Give up on today?",
    detail: "Today's words and points will be lost. The fridge and your best day stay.",
    accept: if number is some(set) { "Start menu {set}" } else { "Start a new day" },
    decline: "Keep playing",
    is_destructive: true,
  )
}

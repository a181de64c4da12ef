// How far the talk moves in a frame, at the pace that the player has chosen.
import ./air { Bubble }
import ./choices

// Going word by word, this is where the word starts that the player has let past.
var waved_past: Int? = none

// The talk moves in whole units, and this is the part of one that's left over.
pub var spare_distance = 0.0

pub fn wave_past(passing: Bubble?) { @waved_past = passing?.start }

// In new talk, another word may start at the same place.
pub fn forget_wave() { @waved_past = none }

// The sponge is at `position` in the talk, and `passing` is the word that's over it.
pub fn distance_for_frame(elapsed_ms: F64, position: Int, passing: Bubble?) -> Size {
  // After a stall, the talk goes on from where it was, so that no word passes unseen.
  counted_ms = min(elapsed_ms, 100.0)
  distance = @spare_distance + choices.pace.units_per_second * (counted_ms / 1000.0)
  whole = distance.floor().to_int() else panic("a frame's distance is small")

  // The spare part is drawn too, so there's none if the talk can't go on to the next unit.
  can_go_on = allowed(whole + 1, position, passing) > whole
  @spare_distance = if can_go_on { distance - distance.floor() } else { 0.0 }
  allowed(whole, position, passing)
}

// Going word by word, the talk stops with the middle of each word over the sponge.
fn allowed(distance: Size, position: Int, passing: Bubble?) -> Size {
  bubble = passing else return distance
  if choices.pace != :word_by_word or @waved_past == bubble.start { return distance }
  middle = (bubble.start + bubble.end) / 2
  (middle - position).clamp(0, distance)
}

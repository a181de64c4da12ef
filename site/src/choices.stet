// How this player likes to play, which the browser remembers.
import json { Json }
import storage

pub table Pace | title: Str     | units_per_second: F64 {
  word_by_word | "Word by word" | 190.0
  gentle       | "Gentle"       | 130.0
  chatty       | "Chatty"       | 190.0
  frantic      | "Frantic"      | 290.0
}

pub Pace is Json

data Choices { pace: Pace = :gentle, has_hints: Bool = true, has_sound: Bool = true }
Choices is Json

live saved = storage.slot("choices", Choices {})

pub live pace = @saved.value.pace
pub live has_hints = @saved.value.has_hints
pub live has_sound = @saved.value.has_sound

pub fn set_pace(chosen: Pace) { @saved.change(it => it.pace = chosen) }

pub fn toggle_hints() { @saved.change(it => it.has_hints = not it.has_hints) }

pub fn toggle_sound() { @saved.change(it => it.has_sound = not it.has_sound) }

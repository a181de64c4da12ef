// How this player likes to play, which the browser remembers.
import json { Json }
import storage
import ./round { Spell }

pub table Pace | title: Str     | units_per_second: F64 {
  word_by_word | "Word by word" | 190.0
  gentle       | "Gentle"       | 130.0
  chatty       | "Chatty"       | 190.0
  frantic      | "Frantic"      | 290.0
}

pub Pace is Json

data Choices {
  pace: Pace = :gentle,
  has_hints: Bool = true,
  has_sound: Bool = true,
  // Each switch of the hints changes this, so even a tab that was asleep or closed can tell.
  spell: Spell = 0,
}

Choices is Json

live saved = storage.slot("choices", Choices {})

pub live pace = @saved.value.pace
pub live has_hints = @saved.value.has_hints
pub live spell: Spell? = if @has_hints { none } else { @saved.value.spell }
pub live has_sound = @saved.value.has_sound

pub fn set_pace(chosen: Pace) { @saved.change(it => it.pace = chosen) }

pub fn toggle_hints() {
  // A count would start again if the settings were lost, and so could give a lost bonus back.
  fresh = Spell(Random.below(1 << 32))
  @saved.change(it => {
    it.has_hints = not it.has_hints
    it.spell = fresh
  })
}

pub fn toggle_sound() { @saved.change(it => it.has_sound = not it.has_sound) }

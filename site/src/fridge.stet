// The fridge door, which has a few magnets for the best sayings.
import json { Json }
import ./family { Speaker }

pub const magnets = 6

pub data Note {
  key text: Text,
  points: Int,
  speakers: List<Speaker>,
  // Pinning gives a note its turn, which settles ties. It's saved, so that every tab agrees on it.
  turn: Int = 0,
}

pub Note is Json

pub fn Note.is_same_but_for_turn(self, other: Note) -> Bool {
  @text == other.text and @points == other.points and @speakers == other.speakers
}

pub type Fridge {
  pub readonly notes: List<Note>,
  // The save that this was read from had a note that couldn't be read, or had earned nothing.
  pub readonly has_left_out: Bool = false,
  next_turn: Int = 1,
}
  claim @notes.size <= magnets
  // The best note is at the top, and no saying is there twice.
  // allow(slow-guard): The claim above keeps the list short.
  claim every lower in 0..@notes.size {
    every upper in 0..lower {
      @notes[upper].points >= @notes[lower].points and @notes[upper].text != @notes[lower].text
    }
  }
  // Equals are in the order that they were pinned, and no turn comes round again.
  // allow(slow-guard): The list is short.
  claim every lower in 0..@notes.size {
    every upper in 0..lower {
      @notes[upper].points != @notes[lower].points or @notes[upper].turn <= @notes[lower].turn
    }
  }
  claim every note in @notes { note.turn < @next_turn }
  claim every method { old @next_turn <= @next_turn }

pub Fridge is Json { skip has_left_out }

pub fn Fridge.new() -> Fridge { Fridge { notes: [] } }

pub fn Fridge.pin(edit self, note: Note) {
  // Only a muddle earns nothing, and none is ever pinned.
  proved require note.points > 0

  // A saying only misses out, or comes down, for want of a magnet that a worse one isn't using.
  claim @does_justice_to(note)
  claim every earlier in old @notes { @does_justice_to(earlier) }
  claim every pinned in @notes {
    old @notes.has(pinned) or (pinned.is_same_but_for_turn(note) and pinned.turn == old @next_turn)
  }

  claim @next_turn > old @next_turn

  // A note only loses its place to a better one, so a tie never costs anyone a keepsake.
  claim every place, earlier in old @notes {
    if earlier.points >= note.points { @notes.get(place) == earlier }
  }

  @insert(Note { ..note, turn: @next_turn })
}

fn Fridge.insert(edit self, note: Note) {
  @next_turn = max(@next_turn, note.turn + 1)
  if @notes.find_where(other => other.text == note.text) is some(twin) {
    if not note.goes_above(@notes[twin]) { return }
    _ = @notes.remove(twin)
  }

  place = @notes.find_where(other => note.goes_above(other)) else @notes.size
  @notes.insert(place, note)
  @notes.truncate(magnets)
}

fn Note.goes_above(self, other: Note) -> Bool {
  @points > other.points or (@points == other.points and @turn <= other.turn)
}

// The saying is up with at least these points, or else the door is full of ones that are as good.
spec fn Fridge.does_justice_to(self, note: Note) -> Bool {
  (any pinned in @notes { pinned.text == note.text and pinned.points >= note.points })
    or (@notes.size == magnets and (every pinned in @notes { pinned.points >= note.points }))
}

// Only `unpin` makes one of these, so nothing can be put back that wasn't up.
pub type TakenDown { pub readonly note: Note }

pub fn Fridge.unpin(edit self, text: Str) -> TakenDown? {
  // That note comes down, and the others stay as they were, in the same order.
  claim @notes == old @notes.filter(note => note.text != text)
  claim match result {
    some(taken) => taken.note.text == text and old @notes.has(taken.note)
    none => @notes == old @notes
  }

  at = try @notes.find_where(note => note.text == text)
  TakenDown { note: @notes.remove(at) }
}

// Returns false if the door has filled up with better sayings since the note came down.
pub fn Fridge.put_back(edit self, taken: TakenDown) -> Bool {
  claim @does_justice_to(taken.note)
  claim every earlier in old @notes { @does_justice_to(earlier) }

  // Every note keeps its turn, and so its place among equals.
  claim every pinned in @notes { pinned == taken.note or old @notes.has(pinned) }
  claim result == (any pinned in @notes { pinned.text == taken.note.text })

  // It never misses out for a saying that's only as good, unless that one was pinned before it.
  claim result
    or (every pinned in @notes {
      pinned.points > taken.note.points or pinned.turn < taken.note.turn
    })

  @insert(taken.note)
  @notes.any(pinned => pinned.text == taken.note.text)
}

// Any text gives a fridge, since a damaged note must never cost a good one.
pub fn read_save(text: Str) -> Fridge? {
  whole = json.try_decode<Fridge>(text) else return Fridge.salvaged(scraps_of(text), 1)
  Fridge.salvaged(whole.notes.map(note => some(note)), whole.next_turn)
}

data LooseNotes { notes: List<json.RawJson> }
LooseNotes is Json

// Reads each note by itself.
fn scraps_of(text: Str) -> List<Note?> {
  if json.try_decode<LooseNotes>(text) is some(loose) {
    return loose.notes.map(note => json.try_decode<Note>(note.text()))
  }

  // The JSON itself is broken. The game writes no braces inside a note, so they can still be told
  // apart. What comes before the first can't be read, so the player always hears of the damage.
  text.split('{').list().map(scrap => json.try_decode<Note>("\{{scrap.cut('}').0}}"))
}

// A note that couldn't be read is none.
fn Fridge.salvaged(saved: [Note?], next_turn: Int) -> Fridge {
  claim every entry in saved {
    if entry is some(note) and note.points > 0 { result.does_justice_to(note) }
  }

  claim every pinned in result.notes {
    pinned.points > 0
      and (any entry in saved { entry is some(note) and pinned.is_same_but_for_turn(note) })
  }

  claim result.has_left_out == (any entry in saved { (entry?.points else 0) <= 0 })

  var door = Fridge { notes: [], next_turn: believable(next_turn) }
  for entry in saved {
    if entry is some(note) and note.points > 0 {
      door.insert(Note { ..copy note, turn: door.turn_for_saved(note) })
    } else {
      door.has_left_out = true
    }
  }

  door
}

// Equals keep their saved order, whatever their turns say. In an older save, they have none.
fn Fridge.turn_for_saved(self, note: Note) -> Int {
  turn = believable(note.turn)
  last_equal = @notes.last_where(other => other.points == note.points) else return turn
  max(turn, last_equal.turn + 1)
}

// Only damage makes a turn this large, and counting on from it could overflow.
fn believable(turn: Int) -> Int { u32.of(turn) else 0 }

// What the browser keeps from one day to the next.
import storage
import widgets/toasts
import ./fridge { Fridge, Note }
import ./saying { Saying }
import ./score

live door = storage.slot("fridge", Fridge(), from_text: fridge.read_save)
live record = storage.slot("best-day", 0)

pub live notes = @door.value.notes
pub live has_left_out_a_note = @door.value.has_left_out
pub live best_day = @record.value

pub fn record_day(points: Int) { @record.change(it => it = max(it, points)) }

pub fn note_for(said: Saying) -> Note {
  claim result.text == said.text() and result.points == said.worth()
  claim result.speakers == score.speakers_of(said.words)

  Note { text: said.text(), points: said.points(), speakers: score.speakers_of(said.words) }
}

pub fn offer(said: Saying) {
  if said.outcome is not :sense(_, _) { return }
  note = note_for(said)
  @door.change(it => it.pin(note))
}

pub action take_down(note: Note) {
  overlap if running

  taken = @door.change(it => it.unpin(note.text)) else return
  if not await toasts.show_with_button("Taken off the fridge.", "Undo") { return }
  if not @door.change(it => it.put_back(taken)) {
    toasts.show("The fridge has filled up with better sayings than “{note.text}”", kind: :warning)
  }
}

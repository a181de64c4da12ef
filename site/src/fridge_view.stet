// The fridge, beside the game.
import icons { Icon }
import ./copying
import ./fridge { Note }
import ./game
import ./keepsakes

pub view FridgeDoor() {
  live latest = game.wrung.map(said => keepsakes.note_for(said))

  <aside class="fridge" aria-labelledby="fridge-title">
    <div class="freezer">
      <h2 id="fridge-title" aria-label="Best sayings">
        for i, letter in "BEST SAYINGS".bytes key i { <span>"{Char(letter)}"</span> }
      </h2>
      if keepsakes.best_day > 0 { <p>"Best day: {keepsakes.best_day.with_commas()}"</p> }
    </div>
    <div class="door" tabindex="-1">
      <div role="status">
        if keepsakes.has_left_out_a_note {
          <p class="left-out">
            "At least one note couldn't be read or had earned nothing, and was left out."
          </p>
        }
      </div>
      <ol>
        for note in keepsakes.notes {
          <PinnedNote
            note={note}
            is_latest={@latest is some(said) and said.is_same_but_for_turn(note)}
          />
        }
      </ol>
      if keepsakes.notes.is_empty() {
        <p>"Nothing here yet. Wring out a sentence, and it gets a magnet."</p>
      }
      <div class="spare-magnets">
        for _ in keepsakes.notes.size..fridge.magnets { <span class="magnet"></span> }
      </div>
    </div>
  </aside>
}

view PinnedNote(note: Note, is_latest: Bool) {
  <li class="note" class.latest={is_latest}>
    <span class="magnet"></span>
    <blockquote>{note.text}</blockquote>
    <footer>
      <b>{note.points.with_commas()}</b>
      <span
        class="quoted"
        role="group"
        aria-label="Quoted"
        tabindex="0"
        data-tip={note.speakers.map(speaker => speaker.title).join(", ")}
      >
        for speaker in note.speakers {
          <span class="dot by-{speaker.name}" role="img" aria-label={speaker.title}></span>
        }
      </span>
      <button
        class="ghost icon small"
        aria-label="Copy “{note.text}”"
        data-tip="Copy"
        on.click={copying.copy_text(note.text)}
      >
        <Icon name={icons.clipboard}/>
      </button>
      <button
        class="ghost icon small"
        aria-label="Take down “{note.text}”"
        data-tip="Take down"
        on.click={keepsakes.take_down(note)}
      >
        <Icon name={icons.x}/>
      </button>
    </footer>
  </li>
}

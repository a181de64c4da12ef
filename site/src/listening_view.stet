// The panel under the picture while the sponge listens: what it holds, and the button.
import ./choices
import ./game
import ./grips
import ./hints
import ./in_view
import ./place_view { Place }
import ./score

pub view Listening() {
  task begin_in_view {
    // A page that has just loaded doesn't scroll until it has been drawn.
    _ = await Window.next_frame()
    in_view.show_talk_and_button()
  }

  <section class="panel listening" aria-label="In the sponge">
    // Whatever changes size in a helping comes after this, so that it can't move the buttons.
    <header id="brief">
      <p>
        "Splice a sentence of exactly "
        <strong>"{game.sponge.capacity} words"</strong>
        <span class="wide-only">". Mix speakers and nest clauses to earn more"</span>
        ", and work in "
        <mark>{game.today.round.topic}</mark>
        " for +{score.points_for_topic}."
      </p>
      <div class="controls">
        <TalkButton/>
        <SoakButton/>
      </div>
    </header>
    <ol class="words" aria-label="Absorbed words" aria-live="polite">
      for at in 0..game.sponge.capacity {
        <li><Place words={game.sponge.words} at={at}/></li>
      }
    </ol>
    <div class="prompts">
      <Advice/>
      if game.today.round.can_earn_bonus(choices.spell) {
        <p class="bonus">"No hints: a sentence earns +{score.points_for_no_hints}."</p>
      }
    </div>
    if choices.pace == :word_by_word { <Announcer/> }
  </section>
}

// It's one button whatever it says, so that it keeps the focus.
view TalkButton() {
  live lets_pass = choices.pace == :word_by_word and not game.is_paused

  <button
    data-tip={if @lets_pass { "Let it pass" } else { none }}
    data-tip-keys={if @lets_pass { "→" } else { none }}
    on.click={if @lets_pass { game.let_word_pass() } else { game.toggle_pause() }}
  >
    if @lets_pass { "Let it pass" } else if game.is_paused { "Resume" } else { "Pause" }
  </button>
}

// A screen reader can't follow the picture, so this tells it each word that waits.
view Announcer() {
  <p class="announcer sr-only" role="status">
    if game.passing?.word is some(word) {
      "{word.speaker.title}: {word.text}"
      if choices.has_hints and hints.fits_next(game.sponge, word.text) { ", which fits" }
    }
  </p>
}

view Advice() {
  live is_spoiled = hints.is_spoiled(game.sponge)
  live ideas = hints.suggestions(game.sponge)

  <p class="advice">
    if game.sponge.words.is_empty() {
      "Hold the button to soak up words as they touch the dotted line."
      if choices.has_hints { " Starred words fit next." }
    } else if not choices.has_hints {
      "There's room for {game.sponge.room()} more."
    } else if @is_spoiled {
      "Oops, this one can't be saved. Fill up with anything to wring it out."
    } else {
      "Next, listen for {@ideas[..min(3, @ideas.size)].join(", or ")}."
    }
  </p>
}

// The page as a whole hears Space, and hears each key and pointer let go. Listening for moves makes
// the button follow a pointer that leaves the page.
view SoakButton() {
  // Assistive tools send a click with no press before it.
  fn tap() {
    game.hold(:assisted)
    grips.release(:assisted)
  }

  <button
    id="soak"
    class="soak"
    autofocus
    aria-pressed={grips.is_holding}
    on.pointerdown={if event.button == 0 { game.hold(:pointer(event.id)) }}
    on.pointermove={}
    on.keydown.enter.prevent={if not event.repeat { game.hold(:keyboard(event.key)) }}
    on.click={if event.click_count == 0 { tap() }}
    on.contextmenu.prevent={}
  >
    "Hold to soak"
    <kbd class="wide-only" aria-hidden="true">"Space"</kbd>
  </button>
}

// The panel under the picture once the sponge has been wrung.
import ./game
import ./keepsakes
import ./outline { Clause }
import ./place_view { Place }
import ./saying { Saying, Trouble }
import ./score { Score }

// The panel takes the focus, and its button doesn't, since a key may still be down from soaking.
pub view Verdict(said: Saying) {
  <section
    class="panel verdict"
    id="verdict"
    aria-labelledby="verdict-title"
    tabindex="-1"
    autofocus
    on.keydown.enter={if event.target_is_self and not event.repeat { game.move_on() }}
  >
    <header>
      <h2 id="verdict-title">{headline(said)}</h2>
      if keepsakes.notes.any(note => note.is_same_but_for_turn(keepsakes.note_for(said))) {
        <span class="badge success">"Pinned to the fridge"</span>
      }
    </header>
    <WrungWords said={said}/>
    if game.today.earlier_saying() is some(earlier) {
      <p class="earlier">
        "Your earlier helping still counts, for {earlier.points().with_commas()} points."
      </p>
    }
    <footer>
      match said.outcome {
        :sense(_, earned) => <Sum earned={earned}/>
        :muddle(at, trouble) => <p class="reason">{explain(said, at, trouble)}</p>
      }
      <div class="onward">
        <Seconds/>
        <button class="primary" disabled={game.is_wringing} on.click={game.move_on()}>
          if game.today.next_meal() is some(meal) {
            "On to {meal.title.lower_ascii()}"
          } else {
            "Review the day"
          }
        </button>
      </div>
    </footer>
  </section>
}

view Seconds() {
  live left = game.today.seconds_left

  <div class="seconds">
    <button
      aria-describedby="seconds-left"
      disabled={game.is_wringing or @left == 0}
      on.click={game.take_seconds()}
    >
      "Seconds, please"
    </button>
    <small id="seconds-left">"{@left} left today"</small>
  </div>
}

fn headline(said: Saying) -> Text {
  :sense(_, earned) = said.outcome else return "Glub. That isn't a sentence."
  praise(earned.speakers, earned.nesting)
}

table praise(speakers: Int, nesting: Int) -> Str {
  1      | _ => "A sentence! Though it all came from one mouth."
  2 or 3 | 0 => "A sentence! Nobody remembers saying it."
  2 or 3 | _ => "A sentence with hidden depths!"
  _      | 0 => "A sentence! The table looks guilty."
  _      | _ => "Magnificent. Gran needs to sit down."
}

fn explain(said: Saying, at: Size, trouble: Trouble) -> Text {
  if trouble == :out_of_talk { return "The talk ran out before the sponge had a sentence." }
  word = said.words[at].text
  room = said.capacity() - at - 1
  match trouble {
    :wrong_word if at == 0 => "In the sponge's grammar, no sentence begins with “{word}”."
    :wrong_word => "All was well until “{word}”, which can't go there in the sponge's grammar."
    :out_of_room if room == 0 => "The sponge filled up at “{word}”, with the sentence unfinished."
    else => "After “{word}” there was room for {room.with_noun("word", "words")}, and the sentence needed more."
  }
}

view WrungWords(said: Saying) {
  places = if said.outcome is :sense(_, _) { said.words.size } else { said.capacity() }

  <ol class="words" aria-label="Wrung words">
    for at in 0..places {
      is_marked = said.outcome is :muddle(marked, _) and marked == at
      <li class.marked={is_marked} style.animation-delay="{700 * at / places}ms">
        <Place words={said.words} at={at}/>
        if is_marked { <span class="pointer">"▲ here"</span> }
        if said.outcome is :sense(shape, _) {
          for clause in shape.clauses.filter(clause => clause.covers(at)) key clause.depth {
            <Brace clause={clause} at={at}/>
          }
        }
      </li>
    }
  </ol>
}

// Each word has its own piece of the bar under a clause, so the bar wraps when the words do.
view Brace(clause: Clause, at: Int) {
  <div class="brace" class.opens={at == clause.from} class.closes={at == clause.to - 1}>
    if at == clause.from {
      <span>"{clause.role.label} +{clause.depth * score.points_per_depth}"</span>
    }
  </div>
}

view Sum(earned: Score) {
  has_extras = earned.nesting > 0 or earned.is_on_topic or earned.is_unaided

  <div class="sum">
    if has_extras { <span>"("</span> }
    <Term number={earned.word_points()} label="words"/>
    if earned.nesting > 0 {
      <span>"+"</span> <Term number={earned.nesting_points()} label="nesting"/>
    }
    if earned.is_on_topic {
      <span>"+"</span> <Term number={earned.topic_points()} label="topic"/>
    }
    if earned.is_unaided {
      <span>"+"</span> <Term number={earned.bonus_points()} label="no hints"/>
    }
    if has_extras { <span>")"</span> }
    <div class="product">
      <span>"×"</span>
      <Term
        number={earned.speakers}
        label={if earned.speakers == 1 { "speaker" } else { "speakers" }}
      />
      <span>"="</span>
      <Term number={earned.total()} label="points"/>
    </div>
  </div>
}

view Term(number: Int, label: Str) {
  <span class="term"><b>{number.with_commas()}</b> <small>{label}</small></span>
}

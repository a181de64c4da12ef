// How to play, and a tour of the grammar. The talk waits while this is open.
import widgets/dialog
import ./score { points_for_no_hints, points_for_topic, points_per_depth, points_per_word }

table Lesson | title: Str          | example: Str {
  statement  | "Statements"        | "the soggy vicar tickled my ferret"
  pair       | "Pairs"             | "you and I eloped"
  order      | "Orders"            | "never trust a crumpet"
  query      | "Questions"         | "why does the moon smell like soup"
  whom       | "More questions"    | "who can you trust in the shed"
  joined     | "Side by side"      | "Gran sneezed and the shed exploded"
  relative   | "Nested: which one" | "the goose that bit Dad fainted"
  reported   | "Nested: hearsay"   | "Mum swears the lentils eloped"
  known      | "Nested: hearsay"   | "Gran knows who sneezed"
  dependent  | "Nested: why/when"  | "I wept because the toaster yodelled"
}

pub view Help(on.close, children: view()) {
  <dialog.Dialog class="help" aria-labelledby="help-title" on.close={on.close()}>
    <h2 id="help-title" tabindex="-1" autofocus>"How to eavesdrop"</h2>
    <p>
      "Hold the button, the sponge or Space to soak up each word that touches the dotted line, and "
      "let go to let the talk pass. The sponge wrings itself out when it's full, so your sentence "
      "has to end on its last word. On an ordinary day there's no hurry, since the talk never ends."
    </p>
    <h3>"Points"</h3>
    <p>
      "A word earns {points_per_word}, and the meal's topic {points_for_topic}. A nested clause earns "
      "{points_per_depth}, one inside that {2 * points_per_depth}, and so on. It's all multiplied by "
      "the number of people you quote."
    </p>
    <p>
      "With no hints, a sentence earns {points_for_no_hints} more before it's multiplied. Turn them "
      "off with the star button before you soak your first word, and leave them off until the sponge "
      "is wrung. Even a moment of hints, paused or not, loses the bonus for that helping."
    </p>
    <h3>"Seconds"</h3>
    <p>
      "“Seconds, please” serves a meal again, with the same topic and an empty sponge. You get three "
      "a day, and they can all go on one meal. Your best helping counts, or the earlier on a tie, and "
      "every sentence is offered to the fridge. A set menu repeats its talk, and an ordinary day has "
      "new remarks."
    </p>
    <h3>"Set menus"</h3>
    <p>
      "A set menu is a day with a number, and everyone who plays it hears the same talk. “Today's "
      "menu” starts the one for your date, and an address ending "
      <code>"?menu=42"</code>
      " starts menu 42. The review "
      "lets you play it again, or copy your result and its link for a friend. “New day” gives an "
      "ordinary day."
    </p>
    <p>
      "A menu's meals have 10, 15, 15, 20 and 20 remarks, which always offer a way to fill the sponge. "
      "When the talk runs out, the sponge wrings out what it has, and a sentence scores however short "
      "it is. Stars and advice don't look ahead, so the word that you need may never come."
    </p>
    <h3>"Reloads"</h3>
    <p>
      "A reload keeps your day, your points and the seconds that are left. A menu's talk goes on, "
      "paused, from the word after the last one you soaked, or starts again if the sponge is empty."
    </p>
    <h3>"The sponge's grammar"</h3>
    <dl class="lessons">
      for lesson in Lesson.all {
        <dt>{lesson.title}</dt>
        <dd>{lesson.example}</dd>
      }
    </dl>
    <p>"Verbs have to agree: the goose sneezes, but the geese sneeze. Sense is optional."</p>
    children()
    <footer><button class="primary" on.click={on.close()}>"Back to the sink"</button></footer>
  </dialog.Dialog>
}

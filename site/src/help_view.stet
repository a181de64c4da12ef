// How to play, and a tour of the grammar. The talk waits while this is open.
import widgets/dialog
import ./score { points_for_topic, points_per_depth, points_per_word }

table Lesson | title: Str          | example: Str {
  statement  | "Statements"        | "the soggy vicar tickled my ferret"
  pair       | "Pairs"             | "you and I eloped"
  order      | "Orders"            | "never trust a crumpet"
  query      | "Questions"         | "why does the moon smell like soup"
  whom       | "More questions"    | "who can you trust in the shed"
  joined     | "Side by side"      | "Gran sneezed and the shed exploded"
  relative   | "Nested: which one" | "the goose that bit Dad fainted"
  reported   | "Nested: hearsay"   | "Mum swears the lentils eloped"
  known      | "Nested: hearsay"   | "Gran knows who sneezed"
  dependent  | "Nested: why/when"  | "I wept because the toaster yodelled"
}

pub view Help(on.close, children: view()) {
  <dialog.Dialog class="help" aria-labelledby="help-title" on.close={on.close()}>
    <h2 id="help-title" tabindex="-1" autofocus>"How to eavesdrop"</h2>
    <p>
      "Hold the button, the sponge or Space to soak up each word that touches the dotted line, and "
      "let go to let the talk pass. The sponge wrings itself out when it's full, so your sentence "
      "has to end on its last word. There's no hurry: this family never stops talking."
    </p>
    <h3>"Points"</h3>
    <p>
      "A word earns {points_per_word}, and the meal's topic {points_for_topic}. A nested clause earns "
      "{points_per_depth}, one inside that {2 * points_per_depth}, and so on. It's all multiplied by "
      "the number of people you quote."
    </p>
    <h3>"The sponge's grammar"</h3>
    <dl class="lessons">
      for lesson in Lesson.all {
        <dt>{lesson.title}</dt>
        <dd>{lesson.example}</dd>
      }
    </dl>
    <p>"Verbs have to agree: the goose sneezes, but the geese sneeze. Sense is optional."</p>
    children()
    <footer><button class="primary" on.click={on.close()}>"Back to the sink"</button></footer>
  </dialog.Dialog>
}

// Advice on what to soak up next. It asks the checker, so it can't disagree with the verdict.
import ./checker
import ./family { texts }
import ./grammar { can_be_completed }
import ./sponge { Sponge }

// Whether the sponge could still end up with a sentence if it took this word next.
pub fn fits_next(sponge: Sponge, word: Text) -> Bool {
  claim result
    == (sponge.room() > 0 and can_be_completed(texts(sponge.words) + [word], sponge.room() - 1))

  sponge.room() > 0 and checker.can_complete(texts(sponge.words) + [word], sponge.room() - 1)
}

pub fn is_spoiled(sponge: Sponge) -> Bool {
  claim result == not can_be_completed(texts(sponge.words), sponge.room())

  not checker.can_complete(texts(sponge.words), sponge.room())
}

table Sort   | label: Str      | samples: Str {
  verb       | "a verb"        | "sneezes sneeze tickles tickle does"
  noun       | "a noun"        | "goose geese gravy"
  person     | "a name"        | "Gran"
  determiner | "a little word" | "the"
  link       | "a link"        | "who because and"
  adjective  | "an adjective"  | "soggy"
  adverb     | "an adverb"     | "again never"
  pronoun    | "a pronoun"     | "I"
}

// The sorts of word that could come next, each with an example. There are none once it's spoiled.
pub fn suggestions(sponge: Sponge) -> List<Text> {
  Sort.all.filter_map(sort => {
    sample = try sort.samples.words().list().first_where(word => fits_next(sponge, word))
    "{sort.label} like “{sample}”"
  })
}

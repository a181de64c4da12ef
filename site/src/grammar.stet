// The game's grammar, as data. Each part of a sentence has a list of ways to say it.
import ./dictionary { Form, Kind, words_of }

part proofs/grammar

pub type Part =
  | word(Kind)
  | sentence
  | statement
  | command
  | question
  | inversion(Form)
  | stranded_inversion(Form)
  | clause
  | dependent_clause
  | reported_clause
  | reported_question
  | relative_clause(Form)
  | stranded_verb(Form)
  | subject(Form)
  | object
  | thing
  | one_thing
  | several_things
  | described(Kind)
  | quality
  | predicate(Form)
  | deed(Form)
  | complement
  | place
  // These can be left unsaid.
  | sequel
  | detail(Form)
  | second_object
  | trimmings
  | second_predicate(Form)

pub type Way = List<Part>

// If words have several readings that nest as much, the earliest way is the one that counts.
pub fn ways(part: Part) -> List<Way> {
  match part {
    :word(_) => []

    :sentence => [
      [:statement],
      [:question],
      [:word(:opener), :sentence],     // honestly, the goose knows
      [:dependent_clause, :sentence],  // if Gran sneezes, hide
    ]
    :statement => [[:clause, :sequel], [:command, :sequel]]
    :sequel => [[:word(:coordinator), :statement], []]  // but Dad wept
    :command => [[:predicate(:bare)], [:word(:auxiliary(:bare)), :predicate(:bare)]]
    :question => [
      [:word(:asking_who), :predicate(:singular)],  // who licked the moon
      [:word(:asking_why), :inversion(:singular)],
      [:word(:asking_why), :inversion(:plural)],
      [:word(:asking_why), :inversion(:first_person)],
      [:inversion(:singular)],
      [:inversion(:plural)],
      [:inversion(:first_person)],
      [:word(:asking_who), :stranded_inversion(:singular)],
      [:word(:asking_who), :stranded_inversion(:plural)],
      [:word(:asking_who), :stranded_inversion(:first_person)],
    ]
    :inversion(form) => [
      [:word(:auxiliary(form)), :subject(form), :predicate(:bare)],    // can worms yodel
      [:word(:being(form)), :subject(form), :complement, :trimmings],  // is it sticky
    ]

    // This verb's object is what's asked for, as in "who can you trust".
    :stranded_inversion(form) => [
      [:word(:auxiliary(form)), :subject(form), :stranded_verb(:bare), :trimmings],
    ]

    :clause => [
      [:subject(:singular), :predicate(:singular)],
      [:subject(:plural), :predicate(:plural)],
      [:subject(:first_person), :predicate(:first_person)],
    ]
    :dependent_clause => [[:word(:subordinator), :clause]]  // because the shed leaks
    :reported_clause => [[:word(:that), :clause], [:clause]]  // (Mum says) that Dad snores
    :reported_question => [[:word(:asking_who), :predicate(:singular)]]  // (Gran knows) who sneezed
    :relative_clause(form) => [
      [:word(:relative_pronoun), :predicate(form)],  // (the goose) who bit Dad
      [:word(:relative_pronoun), :subject(:singular), :stranded_verb(:singular), :trimmings],
      [:word(:relative_pronoun), :subject(:plural), :stranded_verb(:plural), :trimmings],
      [:word(:relative_pronoun), :subject(:first_person), :stranded_verb(:plural), :trimmings],
      [:word(:name), :stranded_verb(:singular)],  // (the goose) Dad bit
      [:word(:singular_pronoun), :stranded_verb(:singular)],
      [:word(:plural_pronoun), :stranded_verb(:plural)],
      [:word(:first_person_pronoun), :stranded_verb(:plural)],
    ]

    // This verb's object came before its clause, as in "the trifle that I just ate".
    :stranded_verb(:bare) => [
      [:word(:transitive(:bare))],
      [:word(:early_adverb), :stranded_verb(:bare)],
    ]
    :stranded_verb(form) => [
      [:word(:transitive(form))],
      [:word(:early_adverb), :stranded_verb(form)],
      [:word(:auxiliary(form)), :word(:transitive(:bare))],
    ]

    :subject(:singular) => [[:one_thing], [:word(:singular_pronoun)], [:word(:pointing_pronoun)]]
    :subject(:first_person) => [[:word(:first_person_pronoun)]]
    :subject(_) => [
      [:several_things],
      [:word(:plural_pronoun)],
      [:thing, :word(:pairing), :subject(:singular)],
      [:thing, :word(:pairing), :subject(:plural)],
      [:thing, :word(:pairing), :subject(:first_person)],  // the vicar and I
      [:word(:leading_pronoun), :word(:pairing), :subject(:singular)],
      [:word(:leading_pronoun), :word(:pairing), :subject(:plural)],
      [:word(:leading_pronoun), :word(:pairing), :subject(:first_person)],  // you and I
    ]
    :object => [
      [:thing, :second_object],
      [:word(:object_pronoun), :second_object],
      [:word(:pointing_pronoun)],
    ]
    :second_object => [[:word(:pairing), :object], []]
    :thing => [[:one_thing], [:several_things]]
    :one_thing => [
      [:word(:name), :detail(:singular)],
      [:word(:determiner), :described(:noun), :detail(:singular)],
      [:word(:mass_determiner), :described(:mass_noun), :detail(:singular)],
      [:described(:mass_noun), :detail(:singular)],
    ]
    :several_things => [
      [:word(:plural_determiner), :described(:plural_noun), :detail(:plural)],
      [:described(:plural_noun), :detail(:plural)],
    ]
    :described(kind) => [[:word(kind)], [:quality, :described(kind)]]
    :quality => [
      [:word(:adjective)],
      [:word(:intensifier), :quality],
      [:word(:adjective), :word(:pairing), :quality],
    ]
    :detail(form) => [[:relative_clause(form)], [:place], []]

    :predicate(:bare) => [
      [:deed(:bare), :trimmings, :second_predicate(:bare)],
      [:word(:early_adverb), :predicate(:bare)],
    ]
    :predicate(form) => [
      [:deed(form), :trimmings, :second_predicate(form)],
      [:word(:early_adverb), :predicate(form)],
      [:word(:auxiliary(form)), :predicate(:bare), :second_predicate(form)],
    ]
    :second_predicate(form) => [[:word(:coordinator), :predicate(form)], []]
    :deed(form) => [
      [:word(:reporting(form)), :reported_clause],
      [:word(:transitive(form)), :object],
      [:word(:intransitive(form))],
      [:word(:seeming(form)), :quality],
      [:word(:seeming(form)), :place],  // smells like soup
      [:word(:being(form)), :complement],
      [:word(:knowing(form)), :reported_question],
    ]
    :complement => [[:object], [:quality], [:place], [:word(:early_adverb), :complement]]
    :place => [[:word(:preposition), :object]]
    :trimmings => [[:word(:late_adverb), :trimmings], [:place, :trimmings], [:dependent_clause], []]
  }
}

// What it means to fit the grammar: the words say each of the parts in turn, with none left over.
pub spec fn fits(parts: [Part], words: [Text]) -> Bool {
  decreases (words.size, distance_to_word(parts))

  if parts.is_empty() { return words.is_empty() }
  if parts[0] is :word(kind) {
    return words.size > 0 and words_of(kind).has(words[0]) and fits(parts[1..], words[1..])
  }

  any way in ways(parts[0]) { fits(way + parts[1..], words) }
}

pub spec fn is_sentence(words: [Text]) -> Bool { fits([:sentence], words) }

// Whether these words can be made into a sentence by exactly `room` more.
pub spec fn can_be_completed(words: [Text], room: Int) -> Bool {
  any ending: List<Text> { ending.size == room and is_sentence(words + ending) }
}

// Whether some sentence begins with these words, however long it has to be.
pub spec fn begins_a_sentence(words: [Text]) -> Bool {
  any ending: List<Text> { is_sentence(words + ending) }
}

// This shrinks whenever the first part is replaced by a way to say it, which shows that the grammar
// never goes round in a circle without using a word.
pub spec fn distance_to_word(parts: [Part]) -> Int {
  if parts.is_empty() { return 0 }
  if fewest_words(parts[0]) == 0 { 10 + parts.size } else { height(parts[0]) }
}

// A part is higher than any that it can begin with.
table height(part: Part) -> Int {
  :word(_)                                    => 0
  :described(_) or :predicate(_) or :question => 2
  :one_thing or :several_things or :command   => 3
  :thing                                      => 4
  :subject(_) or :object                      => 5
  :clause or :complement                      => 6
  :statement or :reported_clause              => 7
  :sentence                                   => 8
  else                                        => 1
}

pub table fewest_words(part: Part) -> Size {
  :sequel or :detail(_) or :second_object or :trimmings or :second_predicate(_) => 0
  :question or :clause or :place => 2
  :reported_clause or :reported_question or :relative_clause(_) => 2
  :inversion(_) or :stranded_inversion(_) or :dependent_clause => 3
  else                           => 1
}

pub proof fn needs_its_fewest_words(parts: [Part], words: [Text]) {
  claim if fits(parts, words) { parts.sum(fewest_words) <= words.size }
  decreases (words.size, distance_to_word(parts))

  if parts.is_empty() { return }
  if parts[0] is :word(_) {
    if words.size > 0 { needs_its_fewest_words(parts[1..], words[1..]) }
    return
  }

  prove every way in ways(parts[0]) {
    if fits(way + parts[1..], words) { parts.sum(fewest_words) <= words.size }
  } by {
    no_way_is_shorter(parts[0])
    needs_its_fewest_words(way + parts[1..], words)
  }
}

proof fn no_way_is_shorter(part: Part) {
  claim every way in ways(part) { way.sum(fewest_words) >= fewest_words(part) }
}

// A sentence that didn't fit the sponge was too long for it, and never too short.
pub proof fn less_room_never_helps(words: [Text], room: Size) {
  require room < 1 << 48
  require not can_be_completed(words, room)
  claim every less in 0..=room { not can_be_completed(words, less) }

  if room == 0 { return }
  prove every ending: List<Text> {
    if ending.size == room - 1 { not is_sentence(words + ending) }
  } by {
    adverb = words_of(:late_adverb)[0]
    takes_an_adverb([:sentence], words + ending, adverb)

    // `completes` needs these bounds, which the prover can be slow to find.
    prove adverb.size <= Size.max_items()
    prove every word in ending { word.size <= Size.max_items() }
    completes(words, ending + [adverb])
  }

  less_room_never_helps(words, room - 1)
}

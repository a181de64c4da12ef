// Works out the shape of an accepted sentence: its nested clauses and its punctuation.
import ./checker { Reading, reads }
import ./grammar { Part, Way, fits }

part proofs/outline

pub table Role | label: Str {
  relative     | "which one"
  reported     | "hearsay"
  dependent    | "why/when"
}

// A clause inside the sentence has a depth of 1, a clause inside that one has 2, and so on.
pub data Clause { role: Role, from: Size, to: Size, depth: Size }

pub fn Clause.covers(self, at: Int) -> Bool { @from <= at < @to }

pub table Stop | mark: Str {
  full_stop    | "."
  question     | "?"
  exclamation  | "!"
}

pub data Outline {
  clauses: List<Clause> = [],
  commas_before: List<Size> = [],
  stop: Stop = :full_stop,
}

// Each of these spans words that make its kind of clause, and is one deeper for each that it's in.
pub spec fn are_clauses_of(clauses: [Clause], words: [Text], depth: Int) -> Bool {
  every i, clause in clauses {
    clause.is_said_in(words)
      and clause.depth == depth + 1 + clauses[..i].count(outer => outer.covers(clause.from))
  }
}

spec fn Clause.is_said_in(self, words: [Text]) -> Bool {
  @from < @to <= words.size
    and (any part: Part { role_of(part) == @role and fits([part], words[@from..@to]) })
}

spec fn clauses_among(parts: [Part]) -> Int { parts.count(part => role_of(part) is not none) }

pub spec fn clauses_read(reading: [Way]) -> Int { reading.sum(way => clauses_among(way)) }

// The words can be read with this many nested clauses, and these are all real.
pub spec fn Outline.has_the_clauses_of(self, words: [Text]) -> Bool {
  are_clauses_of(@clauses, words, 0)
    and (any reading: Reading {
      reads(reading, [:sentence], words) and clauses_read(reading) == @clauses.size
    })
}

pub fn Outline.new(reading: Reading, words: [Text]) -> Outline {
  proved require reads(reading, [:sentence], words)

  // No clause is made up, and none of the reading's is missed.
  claim are_clauses_of(result.clauses, words, 0)
  claim result.clauses.size == clauses_read(reading)

  var walk = Walk { ways_left: reading }
  walk.visit(:sentence, 0, proof_only([]), proof_only(words))
  walk.outline
}

// A text without its commas and capitals.
pub spec fn plain(text: [u8]) -> [u8] {
  text.filter(byte => byte != ',').map(byte => byte.lower_ascii())
}

// Writes the words out with a capital letter and their punctuation.
pub fn Outline.punctuate(self, words: [Text]) -> Text {
  claim plain(result) == plain(words.join(" ")) + @stop.mark

  var text = ""
  for at, word in words {
    invariant plain(text) == plain(words[..at].join(" "))

    proof capital_is_plain(word)
    prove words[..at + 1].join(" ")
      == if at == 0 { word } else { words[..at].join(" ") + " " + word }
    if @commas_before.has(at) { text.add(",") }
    prove plain(text) == plain(words[..at].join(" "))
    proof plain_joins(text, word)
    proof plain_joins(words[..at].join(" "), word)
    text.add(if at == 0 { word[..1].upper_ascii() + word[1..] } else { " {word}" })
  }

  text + @stop.mark
}

table role_of(part: Part) -> Role? {
  :relative_clause(_) => Role.relative
  :reported_clause    => Role.reported
  :reported_question  => Role.reported
  :dependent_clause   => Role.dependent
  else                => none
}

type Walk { ways_left: [Way], at: Size = 0, outline: Outline = Outline {} }

// What's left of the reading says these parts, with what's left of the words.
spec fn Walk.is_before(self, parts: [Part], words: [Text]) -> Bool {
  @at <= words.size and reads(@ways_left, parts, words[@at..])
}

spec fn Walk.clauses_since(self, start: Walk) -> [Clause] {
  @outline.clauses[min(start.outline.clauses.size, @outline.clauses.size)..]
}

// Since `start`, the walk has gone over the words of these parts, and noted the clauses in them.
spec fn Walk.has_crossed(self, parts: [Part], start: Walk, depth: Int, words: [Text]) -> Bool {
  found = @clauses_since(start)
  start.at <= @at <= words.size
    and fits(parts, words[start.at..@at])
    and @outline.clauses == start.outline.clauses + found
    and (every clause in found { start.at <= clause.from < clause.to <= @at })
    and are_clauses_of(found, words, depth)
    and found.size
      == clauses_among(parts) + clauses_read(start.ways_left) - clauses_read(@ways_left)
}

// `rest` has the parts that follow this one, up to the end of the sentence.
fn Walk.visit(
  edit self,
  part: Part,
  depth: Size,
  rest: ProofOnly<List<Part>>,
  words: ProofOnly<List<Text>>,
) {
  proved require @is_before([part] + rest, words)
  claim @is_before(rest, words) and @has_crossed([part], old self, depth, words)

  match part {
    :word(_) => {
      @at += 1
      return
    }
    :sentence if @at > 0 => @outline.commas_before.push(@at)
    :question => @outline.stop = :question
    :command => @outline.stop = :exclamation
    else => {}
  }

  role = role_of(part) else return @visit_inside(part, depth, rest, words)
  index = @outline.clauses.size
  @outline.clauses.push(Clause { role, from: @at, to: @at, depth: depth + 1 })
  spec opened = self
  @visit_inside(part, depth + 1, rest, words)
  spec inner = @clauses_since(opened)
  @outline.clauses[index].to = @at
  proof grammar.needs_its_fewest_words([part], words[opened.at..@at])
  proof clause_encloses(@outline.clauses[index], inner, words, depth)
}

fn Walk.visit_inside(
  edit self,
  whole: Part,
  depth: Size,
  rest: ProofOnly<List<Part>>,
  words: ProofOnly<List<Text>>,
) {
  proved require whole is not :word(_) and @is_before([whole] + rest, words)
  claim @is_before(rest, words)
  claim old @at <= @at and fits([whole], words[old @at..@at])
  claim @outline.clauses == old @outline.clauses + @clauses_since(old self)
  claim every clause in @clauses_since(old self) { old @at <= clause.from < clause.to <= @at }
  claim are_clauses_of(@clauses_since(old self), words, depth)
  claim @clauses_since(old self).size == clauses_read(old @ways_left) - clauses_read(@ways_left)

  way = @ways_left[0]
  @ways_left = @ways_left[1..]
  spec start = self
  for i, part in way {
    invariant @is_before(way[i..] + rest, words) and @has_crossed(way[..i], start, depth, words)

    spec before = self
    @visit(part, depth, proof_only(way[i + 1..] + rest), words)
    proof crossings_join(start, before, self, way[..i], [part], depth, words)
  }
}

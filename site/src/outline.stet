// Works out the shape of an accepted sentence: its nested clauses and its punctuation.
import ./checker { Reading }
import ./grammar { Part }

pub table Role | label: Str {
  relative     | "which one"
  reported     | "hearsay"
  dependent    | "why/when"
}

// A clause inside the sentence has a depth of 1, a clause inside that one has 2, and so on.
pub data Clause { role: Role, from: Size, to: Size, depth: Size }

pub fn Clause.covers(self, at: Int) -> Bool { @from <= at < @to }

pub data Outline { clauses: List<Clause> = [], commas_before: List<Size> = [], stop: Text = "." }

pub fn Outline.new(reading: Reading) -> Outline {
  var walk = Walk { ways_left: reading.reversed() }
  walk.visit(:sentence, 0)
  walk.outline
}

// Writes the words out with a capital letter and their punctuation.
pub fn Outline.punctuate(self, words: [Text]) -> Text {
  var text = ""
  for at, word in words {
    if @commas_before.has(at) { text.add(",") }
    text.add(if at == 0 { word[..1].upper_ascii() + word[1..] } else { " {word}" })
  }

  text + @stop
}

table role_of(part: Part) -> Role? {
  :relative_clause(_) => Role.relative
  :reported_clause    => Role.reported
  :dependent_clause   => Role.dependent
  else                => none
}

type Walk { ways_left: Reading, at: Size = 0, outline: Outline = Outline {} }

fn Walk.visit(edit self, part: Part, depth: Size) {
  match part {
    :word(_) => {
      @at += 1
      return
    }
    :sentence if @at > 0 => @outline.commas_before.push(@at)
    :question => @outline.stop = "?"
    :command => @outline.stop = "!"
    else => {}
  }

  role = role_of(part) else return @visit_inside(depth)
  index = @outline.clauses.size
  @outline.clauses.push(Clause { role, from: @at, to: @at, depth: depth + 1 })
  @visit_inside(depth + 1)
  @outline.clauses[index].to = @at
}

fn Walk.visit_inside(edit self, depth: Size) {
  way = @ways_left.pop() else panic("a reading has a way for each part")
  for part in way { @visit(part, depth) }
}

// Makes up what the family says. Each remark is a pattern, with its <blanks> filled at random.
import random { Rng }
import ./dictionary { Kind, words_of }
import ./family { Speaker, Word }

const shared_patterns = """
  the <topic> <poked> my <noun>
  who <poked> the <topic>
  <name> <says> the <topic> <acts>
  the <noun> that <poked> <name> is <adjective>
  your <nouns> <acted> because <name> <poked> them
  I <said> that the <topic> <acted> <later>
  <name> <poked> a <noun> who <acts> <later>
  the <nouns> <acted> <where> the <topic>
  if the <noun> <acts> we must <act>
  <name> <acted> and the <adjective> <noun> <acted> too
  the <topic> which <name> <poked> <acted>
  it <acts> when you <poke> the <stuff>
  """

const gran_patterns = """
  that <adjective> <noun> <poked> me <where> the <topic>
  we <poked> our <nouns> with <stuff> and nobody <acted>
  the <noun> <said> that Elvis <poked> his <nouns>
  every <noun> who <pokes> <stuff> <acts>
  I once <poked> a <adjective> <noun> who <acted>
  never <poke> a <noun> that <acts>
  well Doris <says> her <nouns> are rather <adjective>
  the <noun> and I <acted> until the <nouns> <acted>
  """

const mum_patterns = """
  who <poked> the <nouns> that I just <poked>
  your <noun> <pokes> Dad when he <acts>
  we don't <poke> <nouns> <where> the <topic>
  I hope that <adjective> <noun> won't <act> today
  please don't <poke> the <noun> while it <acts>
  why is the <topic> <where> the <stuff>
  nobody <acts> until somebody <pokes> those <nouns>
  frankly my <noun> <says> that you <acted>
  """

const dad_patterns = """
  this <noun> <pokes> <nouns> while you <act>
  I reckon the <topic> <acts> because it <pokes> Gran
  let's <poke> another <adjective> <noun>
  those <nouns> <poked> the <noun> that <acts>
  I can <poke> that <topic> with my <noun>
  a <adjective> <noun> never <acts> unless it <acts> loudly
  apparently Nigel <poked> eleven <nouns> which <act>
  anyway the <noun> <acted> but I <said> it was <adjective>
  """

const zoe_patterns = """
  why must Dad <poke> my <nouns>
  the <noun> <says> that <stuff> is <adjective>
  my <nouns> <acted> because Pip <poked> the <topic>
  I can't believe the <noun> <poked> Mum
  honestly this <topic> is so <adjective>
  nobody understands my <adjective> <noun>
  I will literally <act> if that <noun> <pokes> me
  everyone <says> I <poked> the <noun> who <acted>
  """

const pip_patterns = """
  I dreamed that a <noun> <poked> Santa
  the <adjective> <nouns> are <where> my <noun>
  can I <poke> the <topic> if it <acts>
  Zoe <poked> my <noun> so it <acted>
  can <nouns> <act> when they are <adjective>
  I am a <adjective> <noun> who <pokes> <nouns>
  why does the <noun> smell like <stuff>
  my <noun> <says> the <topic> is very <adjective>
  """

table own_patterns(speaker: Speaker) -> Literal {
  :gran => gran_patterns
  :mum  => mum_patterns
  :dad  => dad_patterns
  :zoe  => zoe_patterns
  :pip  => pip_patterns
}

table pet_nouns(speaker: Speaker) -> Str {
  :gran => "goose vicar teapot cardigan budgie trifle postman wig duchess crumpet"
  :mum  => "dentist spreadsheet plumber dishwasher lasagne neighbour cactus mortgage boss whisk"
  :dad  => "lawnmower shed sausage badger ladder trombone barbecue moustache turnip toaster"
  :zoe  => "phone drummer vampire teacher poem ghost noodle haircut ferret void"
  :pip  => "dinosaur worm wizard robot moon sock pirate duck banana dragon"
}

table pet_plurals(speaker: Speaker) -> Str {
  :gran => "geese teeth slippers prunes nuns biscuits"
  :mum  => "keys lentils lawyers leftovers bills spoons"
  :dad  => "slugs trousers spanners pigeons gnomes pickles"
  :zoe  => "boots parents bats feelings crisps waffles"
  :pip  => "peas ducks goblins crayons frogs bubbles"
}

table pet_adjectives(speaker: Speaker) -> Str {
  :gran => "soggy wicked dainty scandalous knitted respectable"
  :mum  => "sticky suspicious filthy lukewarm professional"
  :dad  => "magnificent rusty sturdy waterproof cheap"
  :zoe  => "tragic cursed boring haunted dramatic"
  :pip  => "tiny wobbly stinky gigantic purple"
}

const topics = "cat kettle fridge sponge sink hamster pickle waffle goose vicar toaster trifle"

// Picks different things for the family to go on about.
pub fn pick_topics(count: Size, edit rng: Rng) -> List<Text> {
  rng.sample(dictionary.listed(topics), count)
}

pub fn make_remark(speaker: Speaker, topic: Str, edit rng: Rng) -> List<Word> {
  patterns = if rng.chance(0.5) { shared_patterns.lines() } else { own_patterns(speaker).lines() }
  var words = List<Word>()
  for piece in patterns[rng.below(patterns.size)].words() {
    choices = fillings(piece, speaker, topic)
    words.push(Word { text: choices[rng.below(choices.size)], speaker })
  }

  words
}

fn fillings(piece: Str, speaker: Speaker, topic: Str) -> List<Text> {
  match piece {
    "<topic>" => [topic]
    "<name>" => words_of(:name).filter(name => name != speaker.title)
    "<noun>" => dictionary.listed(pet_nouns(speaker))
    "<nouns>" => dictionary.listed(pet_plurals(speaker))
    "<adjective>" => dictionary.listed(pet_adjectives(speaker))
    "<stuff>" => words_of(:mass_noun)
    "<act>" => lively(:intransitive(:bare))
    "<acts>" => present(lively(:intransitive(:singular)))
    "<acted>" => past(lively(:intransitive(:singular)))
    "<poke>" => lively(:transitive(:bare))
    "<pokes>" => present(lively(:transitive(:singular)))
    "<poked>" => past(lively(:transitive(:singular)))
    "<says>" => present(words_of(:reporting(:singular)))
    "<said>" => past(words_of(:reporting(:singular)))
    "<later>" => words_of(:late_adverb)
    "<where>" => ["in", "on", "under", "behind", "near"]
    else => [piece]
  }
}

// Leaves out verbs such as "know", which are dull unless a clause follows them.
fn lively(kind: Kind) -> List<Text> {
  reporting = words_of(:reporting(:singular)) + words_of(:reporting(:bare))
  words_of(kind).filter(verb => not reporting.has(verb))
}

// Of the forms that go with "she", only those in the present end in an s.
fn present(verbs: [Text]) -> List<Text> { verbs.filter(verb => verb.ends_with("s")) }

fn past(verbs: [Text]) -> List<Text> { verbs.filter(verb => not verb.ends_with("s")) }

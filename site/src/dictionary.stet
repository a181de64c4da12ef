// Every word that the game knows, by kind. A word can be of several kinds, as "duck" is.

// A verb takes its form from its subject: she is, they are, I am, and with no subject, be.
pub type Form = singular | plural | first_person | bare

pub type Kind =
  | name
  | noun
  | plural_noun
  | mass_noun
  | singular_pronoun
  | plural_pronoun
  | first_person_pronoun
  | leading_pronoun
  | object_pronoun
  | pointing_pronoun
  | determiner
  | plural_determiner
  | mass_determiner
  | adjective
  | intensifier
  | intransitive(Form)
  | transitive(Form)
  | reporting(Form)
  | knowing(Form)
  | seeming(Form)
  | being(Form)
  | auxiliary(Form)
  | early_adverb
  | late_adverb
  | preposition
  | relative_pronoun
  | that
  | pairing
  | coordinator
  | subordinator
  | opener
  | asking_who
  | asking_why

// No kind is empty, so a gap in a sentence can always be filled with a real word.
pub type Words = List<Text> where it.size > 0

pub fn listed(text: Str) -> Words { text.words().list().map(word => Text(word)) }

const names = listed("Gran Mum Dad Zoe Pip Nigel Doris Elvis Santa nobody somebody everyone")

const nouns = listed("""
  goose vicar teapot cardigan budgie trifle postman wig duchess crumpet
  dentist spreadsheet plumber dishwasher lasagne neighbour cactus mortgage boss whisk
  lawnmower shed sausage badger ladder trombone barbecue moustache turnip toaster
  phone drummer vampire teacher poem ghost noodle haircut ferret void
  dinosaur worm wizard robot moon sock pirate duck banana dragon
  cat kettle fridge sponge sink hamster pickle waffle
  """)

const plural_nouns = listed("""
  geese teeth slippers prunes nuns biscuits
  keys lentils lawyers leftovers bills spoons
  slugs trousers spanners pigeons gnomes pickles
  boots parents bats feelings crisps waffles
  peas ducks goblins crayons frogs bubbles
  """)

const mass_nouns = listed("gravy custard toast butter cheese jam soup homework glitter jazz")

const adjectives = listed("""
  soggy wicked dainty scandalous knitted respectable
  sticky suspicious filthy lukewarm professional
  magnificent rusty sturdy waterproof cheap
  tragic cursed boring haunted dramatic
  tiny wobbly stinky gigantic purple
    married buttered buried polished toasted pickled whisked boiled melted trusted
  """)

// Each verb is written as in "they eat, she eats, we ate".
const verbs_without_object = """
  sneeze sneezes sneezed, explode explodes exploded, yodel yodels yodelled, sulk sulks sulked,
  wobble wobbles wobbled, snore snores snored, dance dances danced, faint faints fainted,
  leak leaks leaked, vanish vanishes vanished, burp burps burped, weep weeps wept,
  elope elopes eloped, duck ducks ducked, waffle waffles waffled, lurk lurks lurked
  """

const verbs_with_object = """
  marry marries married, tickle tickles tickled, steal steals stole, lick licks licked,
  butter butters buttered, haunt haunts haunted, trust trusts trusted, bury buries buried,
  insult insults insulted, adore adores adored, polish polishes polished, blame blames blamed,
  toast toasts toasted, pickle pickles pickled, whisk whisks whisked, bribe bribes bribed,
  fix fixes fixed, sue sues sued, adopt adopts adopted, betray betrays betrayed,
  understand understands understood, know knows knew, forget forgets forgot,
  believe believes believed, hear hears heard, like likes liked
  """

const verbs_either_way = """
  eat eats ate, boil boils boiled, hide hides hid, juggle juggles juggled, bite bites bit,
  melt melts melted, knit knits knitted, smell smells smelled
  """

const verbs_of_report = """
  think thinks thought, say says said, swear swears swore, dream dreams dreamed,
  reckon reckons reckoned, hope hopes hoped, insist insists insisted, know knows knew,
  forget forgets forgot, believe believes believed, hear hears heard,
  understand understands understood
  """

const verbs_of_knowing =
  "know knows knew, forget forgets forgot, hear hears heard, understand understands understood"

const verbs_of_seeming = "look looks looked, smell smells smelled, taste tastes tasted"

data Forms { singular: Words, plural: Words, first_person: Words, bare: Words }

fn Forms.get(self, form: Form) -> read Words {
  match form {
    :singular => @singular
    :plural => @plural
    :first_person => @first_person
    :bare => @bare
  }
}

// The past tense goes with any subject.
fn conjugate(verbs: Str) -> Forms {
  rows = verbs.split(',').list().map(row => listed(row))
  bare = rows.map(row => row[0])
  past = rows.map(row => row[2])
  singular = rows.map(row => row[1]) + past
  Forms { singular, plural: bare + past, first_person: bare + past, bare }
}

const intransitives = conjugate("{verbs_without_object}, {verbs_either_way}, {verbs_of_report}")
const transitives = conjugate("{verbs_with_object}, {verbs_either_way}")
const reporting_verbs = conjugate(verbs_of_report)
const knowing_verbs = conjugate(verbs_of_knowing)
const seeming_verbs = conjugate(verbs_of_seeming)

const being_verbs = Forms {
  singular: listed("is was isn't"),
  plural: listed("are were aren't"),
  first_person: listed("am was"),
  bare: listed("be"),
}

const modals = "will must might should can can't won't did didn't"

// With no subject, the words that come before a verb are those that begin a command.
const auxiliaries = Forms {
  singular: listed("{modals} does doesn't"),
  plural: listed("{modals} do don't"),
  first_person: listed("{modals} do don't"),
  bare: listed("let's don't do"),
}

const singular_pronouns = listed("she he it")
const plural_pronouns = listed("we they you")
const first_person_pronouns = listed("I")
const leading_pronouns: Words = singular_pronouns + plural_pronouns
const object_pronouns = listed("me him her it us them you")
const pointing_pronouns = listed("this that")
const determiners = listed("the my your our his her this that a every another")
const plural_determiners = listed("the my your our his her these those some eleven")
const mass_determiners = listed("the my your our his her this that some")
const intensifiers = listed("very rather so too slightly literally")
const early_adverbs = listed("never always secretly just literally once politely quietly")

const late_adverbs =
  listed("again today sideways forever politely quietly loudly secretly once too")

const prepositions = listed("in on under behind with without near for like")
const relative_pronouns = listed("which who that")
const thats = listed("that")
const pairings = listed("and")
const coordinators = listed("and but so")
const subordinators = listed("because when if until while unless")
const openers = listed("honestly apparently well frankly anyway please so")
const who_words = listed("what who")
const why_words = listed("why when how")

pub fn words_of(kind: Kind) -> read Words {
  match kind {
    :name => names
    :noun => nouns
    :plural_noun => plural_nouns
    :mass_noun => mass_nouns
    :singular_pronoun => singular_pronouns
    :plural_pronoun => plural_pronouns
    :first_person_pronoun => first_person_pronouns
    :leading_pronoun => leading_pronouns
    :object_pronoun => object_pronouns
    :pointing_pronoun => pointing_pronouns
    :determiner => determiners
    :plural_determiner => plural_determiners
    :mass_determiner => mass_determiners
    :adjective => adjectives
    :intensifier => intensifiers
    :intransitive(form) => intransitives.get(form)
    :transitive(form) => transitives.get(form)
    :reporting(form) => reporting_verbs.get(form)
    :knowing(form) => knowing_verbs.get(form)
    :seeming(form) => seeming_verbs.get(form)
    :being(form) => being_verbs.get(form)
    :auxiliary(form) => auxiliaries.get(form)
    :early_adverb => early_adverbs
    :late_adverb => late_adverbs
    :preposition => prepositions
    :relative_pronoun => relative_pronouns
    :that => thats
    :pairing => pairings
    :coordinator => coordinators
    :subordinator => subordinators
    :opener => openers
    :asking_who => who_words
    :asking_why => why_words
  }
}

const kinds: List<Kind> = [
  :name, :noun, :plural_noun, :mass_noun, :singular_pronoun, :plural_pronoun, :first_person_pronoun,
  :leading_pronoun, :object_pronoun, :pointing_pronoun, :determiner, :plural_determiner,
  :mass_determiner, :adjective, :intensifier, :early_adverb, :late_adverb, :preposition,
  :relative_pronoun, :that, :pairing, :coordinator, :subordinator, :opener, :asking_who,
  :asking_why,
] + Form.all.flat_map(form => verb_kinds(form))

fn verb_kinds(form: Form) -> List<Kind> {
  [
    :intransitive(form), :transitive(form), :reporting(form), :knowing(form), :seeming(form),
    :being(form), :auxiliary(form),
  ]
}

pub fn has(word: Text) -> Bool {
  claim result == (any kind: Kind { words_of(kind).has(word) })

  kinds.any(kind => words_of(kind).has(word))
}

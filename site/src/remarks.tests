import ./checker

test "the family only speaks in sentences that the sponge would accept" (
  seed: u32,
  speaker: Speaker,
) {
  var rng = random.new(seed)
  remark = make_remark(speaker, pick_topics(1, edit rng)[0], edit rng)
  expect checker.judge(family.texts(remark)) is :accepted(_)
  expect remark.all(word => word.speaker == speaker and word.text != speaker.title)
}

test "every pattern is a sentence, with each word that can go in each of its blanks" {
  speaker = each(Speaker.all)
  for pattern in shared_patterns.lines() + own_patterns(speaker).lines() {
    blanks = pattern.words().list().map(piece => fillings(piece, speaker, "cat"))
    for turn in 0..(blanks.map(choices => choices.size).max() else 0) {
      expect checker.judge(blanks.map(choices => choices[turn % choices.size])) is :accepted(_)
    }
  }
}

test "everyone's pet words are in the dictionary" {
  for speaker in Speaker.all {
    expect pet_nouns(speaker).words().all(word => words_of(:noun).has(word))
    expect pet_plurals(speaker).words().all(word => words_of(:plural_noun).has(word))
    expect pet_adjectives(speaker).words().all(word => words_of(:adjective).has(word))
  }

  expect topics.words().all(word => words_of(:noun).has(word))
}

test "a day's topics are all different" (seed: u32) {
  var rng = random.new(seed)
  expect Set.of(pick_topics(5, edit rng)).size == 5
}

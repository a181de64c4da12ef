# The Eavesdropping Sponge

You are a sponge by the sink, and the family's talk floats past a word at a time. Hold the button,
the sponge or Space to soak up words, and let go to let them pass. When you're full, you wring
yourself out, and hope that it's a sentence: *Custard hears the vicar ducked.*

A day has five meals, at which the sponge holds 5, 7, 9, 11 and 14 words. A word earns 10, the meal's
topic 40, a nested clause 30 times its depth, and playing without hints 50. That's multiplied by the
number of people quoted. The six best sayings go on the fridge. The browser keeps those, your best
day, your settings and the day that you're playing. Three times a day you can ask for seconds, and a
set menu is a day that friends can compare.

Stars mark the words that fit next, and can be turned off. P pauses, and ? explains the grammar. At
the pace "Word by word", each word waits to be soaked or let past (→), and is announced to screen
readers.

    stet run --watch    # serves the page, and needs Node 22.15 or later
    stet prove
    stet test --scripts

It's written in Stet, whose pages are experimental. It has only been tried in Chromium.

## Windows and fingers

"Any window" means one of at least 320 × 550 CSS pixels, or at least 640 × 340.

- In any window, a helping starts with the talk, its speakers' names, the topic and the whole soak
  button in view. In a small one, the sponge's words and the advice may be below it.
- The soak button and the one beside it stay put until the helping is wrung, unless you scroll or resize.
- In any window, the whole scoreboard shows, and so do each clause's name and points. A phone's
  scoreboard has only the meal that's being played, and the day's total.
- A touch that begins on the sponge or the soak button soaks until it's lifted or interrupted, however
  it slides, and doesn't scroll the page. Elsewhere, fingers scroll.

## Set menus

An ordinary day's talk never ends. A set menu is a day with a number from 1 to 99999999, which fixes
its topics and all its remarks. Everyone who plays it hears the same words from the same people in the
same order, whatever their pace, soaking, seconds or reloads. Both kinds share the fridge and best day.

- Its meals have 10, 15, 15, 20 and 20 remarks, shared equally among the family. Each meal's talk
  mentions its topic, and offers a way to fill the sponge with a sentence. The page counts the remarks
  whose first word has yet to reach the sponge.
- "Today's menu" starts the one numbered by the local date, as in 20270108, even if it's already in
  play. An address ending `?menu=42` starts menu 42, or resumes it if that's the saved day, finished or
  not. Starting one asks first whenever "New day" would.
- A link acts once, since the page takes the query off its address. A number is written in digits
  alone. A bad one is reported, and changes nothing.
- A menu's review offers "Play it again" and "Copy result", which copies the number, each meal's
  points, the total and the link, and no sayings.
- Once the meal's last word has passed or been soaked, the sponge wrings out what it has. A sentence
  is scored and pinned as usual, however short. Anything else is marked at the first word where it
  couldn't be completed in the sponge's full room. If every word fitted, or there are none, the first
  empty place is marked, and the page says that the talk ran out.
- Stars and advice don't look ahead at the talk.
- A menu's talk is worked out from its number, by way of the remarks' patterns, the dictionary and the
  grammar. A release that changes those may change it, so day.tests pins the first hundred menus.

## Seconds

- Each verdict offers "Seconds, please". No day has more than three, and they can all go on one meal.
- It serves the meal again, with the same topic and an empty sponge. A menu repeats its talk, and an
  ordinary day has new remarks. The day is unfinished until that helping is wrung.
- A meal's best helping counts, and the earlier on a tie, so seconds never lower a day's points. The
  scoreboard, the review and the best day use that one. The verdict shows the latest, and says if an
  earlier one still counts.
- Every helping that's a sentence is offered to the fridge, once.

## The bonus for no hints

- A sentence earns 50 more, before the speakers multiply it, just when hints were off from its first
  word until it was wrung. Each helping is judged by itself, however short, and a muddle earns nothing.
  The verdict's sum shows it as "no hints", and all points everywhere include it.
- Hints are on for a new player, and may be switched freely while the sponge is empty. After that, a
  moment of them loses the bonus, paused or not. Neither turning them off nor a reload brings it back.
- Every tab shares the one setting, so turning hints on in any tab loses the bonus for each helping
  that has words in it, whether it's open or only saved.
- While hints are off and the bonus hasn't been lost, the page says so by the sponge's words. It goes
  on saying so when the words can no longer make a sentence, since to stop would be a hint.
- In a day that was saved before there was a bonus, no helping that had begun to fill earns it.

## Keeping the day

- A reload or a later visit brings back the menu's number, the meal, the topics, the helpings that
  count, the seconds left, the words in the sponge and whether they can earn the bonus. It never adds,
  loses or reorders a word, or changes what a saying earned.
- A wrung helping shows its verdict again, and isn't offered to the fridge again. One with words in the
  sponge comes back paused. An ordinary day then goes on with new remarks, and a menu from the word
  after the last one soaked. One with none begins again.
- "New day" works at any time, and gives an ordinary day. It asks first if the day is unfinished and a
  word has been soaked or a helping wrung, even an empty one. The talk waits for the answer. The
  fridge, the best day and the settings stay.
- Each open tab plays its own day. A reload gets the one in which a word was last soaked, or a helping
  last begun or wrung, in any tab.
- But talk that runs out never replaces a day that another tab has saved since this one last saved or
  opened its own. The tab still shows its verdict and offers a sentence to the fridge, and saves as
  usual once you play on there. Soaking the talk's last word is playing, and "Resume" isn't.
- A day that was saved before there were menus comes back as an ordinary day, with three seconds.
- A saved day that can't be read gives a new day, and so does one with any word that isn't in the
  dictionary. So a release that drops a word loses the saved days that have it.
- The game still plays if nothing can be saved, and says so once. A reload then gets the last day that
  could be.
- Only the words and whether they had hints are saved, and the topics and points are worked out again.
  So a release that changes the topics or the scoring changes them for a saved day too.

## The fridge

Notes with equal points are in the order that they were pinned, and Undo puts one back in its old
place. If a saved note can't be read or earned nothing, it's left out, and the fridge says so until
it has been saved and read again. Of the rest, the best six stay, and a repeated saying once, at its
best.

## The grammar

The help has a tour, and grammar.stet has all of it. These are its edges:

- A pair that's a subject is plural, and may begin with she, he, it, we, they or you: "you and I
  eloped". It can't begin with I, me, this or that.
- A question may ask for the object: "who can you never trust in the shed". Adverbs, places and a
  why/when clause may trail its verb. A second verb may not, as in "who can you trust and adore".
- Know, forget, hear and understand may be followed by "who" or "what", and then whatever can follow
  "who" in "who sneezed". That's a nested hearsay clause, and doesn't make the sentence a question.
- A rejected sentence is marked at the first word where it couldn't be completed *in the room that the
  sponge had left*. So in a sponge of five, "the goose sneezed because Dad" is marked at "because". The
  page says whether the trouble was the word or the room.

When the grammar grows, every sentence that was accepted still is, for at least as many points. Pinned
notes keep the points that they had.

## Known limits

- If the settings can't be saved, a reload forgets that hints were on, and may bring a lost bonus back.
- In a tab that still runs a release from before the bonus, hints may go unnoticed, and changing any
  setting may lose the bonus. On an older release, talk that runs out may still replace another tab's day.
- Two tabs that opened the same saved day count its seconds apart, so they can give more than three.
- An ordinary day's remarks repeat if it's reloaded twice with no word soaked in between.
- If a click on a button such as "Hints" is called off by letting go outside the page, the next Space
  presses that button, which can lose the bonus.
- Going word by word, a slow press takes the next word too.
- On a phone, a long verdict can scroll the speech bubble out of view. On a short one, a notice can
  cover the soak and pause buttons until it's dismissed.
- With forced colors, the clauses' bars and the fridge's dots can't be seen.

## The rules, and how they're checked

The proofs are about the values that the page keeps and draws from. They don't cover what's drawn, or
show that a call ends without a panic.

The rules about a day hold for one tab's copy of it. A reload gets whichever day was saved last, in any
tab, and that may have fewer points or other words.

**Each helping returns exactly the words it absorbed, in order** (day.stet, round.stet, air.stet,
saying.stet).

- Proved: While the button is held, the sponge gains each word that passes and nothing else. Otherwise
  it gains nothing. Exactly when it's full, or a menu's last word has passed or been soaked, its words
  become that helping's saying. Each helping begins with an empty sponge.
- Proved: Until the sponge is wrung, a word stays in the air until it has passed or been taken, and
  can't be taken twice. A tap takes just the word that's over the sponge.
- Proved: A saying's text, which the speech bubble, the review and the fridge use, is its words in
  order, but for commas, capitals and a mark at the end.
- Only tested: That keys, pointers and fingers hold and let go, and how far the talk moves in a frame.
  Where the commas and the capital go, and which mark ends a sentence. That whatever soaks blocks the
  context menu, for which test/context_menu.py needs Python and Chromium.

**Everyone who plays a menu hears the same talk** (day.stet, round.stet, menu.stet).

- Proved: A menu's topics and talk depend only on its number and the meal. Each helping begins with all
  of that talk to come, and what's left is always the end of it, word for word and speaker for speaker.
- Proved: A meal has the same number of remarks on every menu.
- Checked whenever a meal's talk is made: It mentions the topic, and some of its words, in order, fill
  the sponge with a sentence. It's proved that only talk that passes this check is used.
- Only tested: That such talk is soon found, that the meals have 10, 15, 15, 20 and 20 remarks, and
  that they're shared equally. The count of remarks, links, today's number and the copied result.

**Seconds never lower a day's points, and no day has more than three** (day.stet).

- Proved: A day's points never fall. It starts with three seconds, each meal that's served again takes
  one, and none comes back. Seconds are served whenever a helping has been wrung and one is left, and
  they keep the topic.
- Proved: A helping takes the place of the one that counts just when it earns more. Earlier meals'
  sayings stay as they are.
- Only tested: That an ordinary day's seconds have new remarks, and when a day counts as unfinished.

**A sentence earns the bonus just when hints were off from its first word** (day.stet, round.stet,
saying.stet, choices.stet).

A spell is an unbroken stretch of time with hints off. Each has a random number, kept with the settings.

- Proved: A sentence earns the bonus just when its first word was soaked, and the sponge was wrung, in
  the same spell. The page's offer of the bonus goes by the same rule.
- Proved: The bonus adds 50 for each speaker to a sentence's points, and changes nothing about a muddle.
  Without it, a sentence earns just what its words, nesting, topic and speakers come to.
- Only tested: Noticing the hints, so that turning them on in any tab ends the spell, and turning them
  off begins a new one. Once in four billion times, the new one gets the helping's number again.

**A reload never changes the words or the points** (day.stet, game.stet).

- Proved: Any day can be written as JSON and resumed. It then has the same menu, meal, topics, seconds
  left, soaked words, counting helpings and latest verdict, with the same speakers and points. The
  words in the sponge keep the spell that they began in.
- Proved: A resumed menu goes on from the word after the last one soaked. With an empty sponge, the
  meal's talk starts again.
- Proved: A day that can be resumed is opened just when all its words are in the dictionary: those in
  the sponge, in the helpings that count, and in seconds that were outdone.
- Only tested: That the family says no other words, so that every day that the game saved is opened.
- Only tested: That the page saves after each word, and as a helping begins or is wrung, and resumes
  that day as it opens. The pause, the new remarks, older, damaged or refused saves, and "New day".

**A tab that you aren't playing never replaces a day that you've since played in another** (game.stet).

- Only tested: tabs.tests compares two tabs with a model. A browser has no lock on its storage, so a
  save that's made within a few milliseconds of the talk running out could be missed.

**A helping starts in view, and the soak button stays put** (listening_view.stet, and the styles).

- Only tested: windows.tests measures these in 75 windows, and the scoreboard and the clauses at 16
  widths, with the usual size of type. touch.tests uses Chromium's emulated touch.

**Whatever fits the grammar is accepted, and nothing else is** (checker.stet, saying.stet).

- Proved: Just that. "Fits" is defined in grammar.stet, apart from the search that decides it.
- Only tested: The grammar and the dictionary themselves, which the proofs take as given. In
  grammar.tests, every way of saying something has to be used by an example, which comes with near
  misses. A count of the grammar's readings notices a way that's added or dropped. A second count,
  without the ways that were added later, notices if an older sentence loses a reading.

**A rejected sentence is marked at the first word where it could no longer be completed**
(checker.stet, saying.stet, hints.stet).

- Proved: After that word, no choice of the game's words could fill the sponge with a sentence. After
  each earlier word, some choice could. The first empty place is marked only if the words aren't a
  sentence yet, but more words could still have filled the sponge with one.
- Proved: The word is blamed just when no sentence of any length could go on from it. The room is
  blamed when some sentence could, but only one that's too long for the sponge.
- Proved: The hints call a word fitting, or a sentence spoiled, by the same rule as the mark.
- Only tested: The explanation's wording, and that the advice always has something to suggest.

**Joining speakers and nesting clauses earn more** (saying.stet, score.stet, outline.stet).

- Proved: A sentence's points are the sum at the top of this page, worked out from its own words,
  speakers, clauses and bonus, and its meal's topic. A muddle earns nothing, and a day earns what the
  helpings that count do. With all else as good, more speakers or more nesting gives a higher score.
- Proved: The clauses are worked out from a real reading of those words, and there are as many as it
  has. Each spans words that make its kind of clause, and is one deeper for each clause that it's
  inside. No other reading would have earned more.
- Only tested: Which parts of the grammar count as nested clauses, and that each clause begins and
  ends just where that reading has it. That decides how deep a clause is, and so what it earns.

**The best sayings are pinned to the fridge** (fridge.stet, keepsakes.stet, app.stet).

- Proved: The fridge has at most six sayings, best first, and none twice. Pinning only turns a saying
  away, or pushes one off, if it's already up with as many points or six others are as good. A new
  saying never displaces one that it ties with. Taking a note down leaves all the others as they were.
- Proved: The note that's made for a saying has its text, points and speakers. No note is pinned
  unless it earned something, so no muddle's is.
- Proved: Notes with equal points are in the order that they were pinned. Undo brings a note back to
  its place among them, unless its saying is up again, or six others are better or older.
- Proved: Of the notes that were read from a save, each that earned something is up at its best, unless
  six others are as good. No other is up, and the fridge knows if any was unreadable or earned nothing.
- Only tested: Finding the notes in a damaged save, that equals keep their saved order, and that the
  player is told.
- Only tested: That each sentence is offered to the fridge, that a note's button takes down that note,
  and that the fridge, the order of its pinning and the best day are saved.

It's also only tested that the family's own remarks fit the grammar, that everyone gets a turn, and
that the page shows the right words, mark, stars and figures.

Sound is only tested not to break the game. Nobody has listened to it, or tried a screen reader.

## The code

It's in site/src. The state is in game.stet, keepsakes.stet and choices.stet, and the views are in
app.stet and the files that end in `_view`. The rest, but for sounds.stet and copying.stet, are rules
with no state. The longer lemmas are in site/src/proofs.

The page uses Stet's look, icons, dialog, toasts, tooltips and shortcuts. Space is handled by hand,
since a shortcut can't be held. The fridge doesn't use extra/sortable, since its order is by score.

# The Eavesdropping Sponge

This is a word game for the browser. You are a sponge by the sink, and a family's talk floats past a
word at a time. You soak up some of their words, and try to splice them into one grammatical and
ridiculous sentence. The best ones are pinned to the fridge.

To start it, run this with Stet and Node 22.15 or later, and open http://127.0.0.1:8080.

    stet run --watch

## Play a meal

Hold the button, the sponge or Space to soak up the words that pass, and let go to let them by. Stars
hint at the words that fit next. When the sponge is full, it wrings itself out, and the page gives its
verdict. P pauses, and ? explains the grammar.

A *set menu* is a numbered day whose talk is the same for everyone, so you can try this one. Open
http://127.0.0.1:8080/?menu=42, and choose the pace "Word by word", at which each word waits for you.
Breakfast takes five words, and its topic is the kettle. Tap Space on each bold word, and → on the rest.

> Pip: why does **the sock** smell like glitter
>
> Zoe: if the ferret **eats** we must wobble
>
> Dad: **the** spanners vanished behind the **kettle**

The sponge says "The sock eats the kettle." That earns (50 for the words + 40 for the topic) × 3
speakers = **270 points**, and goes on the fridge. Press "On to lunch" for the next meal.

One filling and wringing of the sponge is a *helping*, and what comes out is a *saying*. If that isn't
a sentence, it's a *muddle*. You can ask for *seconds*, which is another helping of the same meal.

## What's proved, in brief

It's proved that the sponge returns exactly the words that it absorbed, that just the sentences of the
grammar are accepted, and that a muddle is marked at the right word. So are the sums, the order of the
fridge, that a menu's talk is the same for everyone, and that a saved day keeps its words and points.

The grammar and the dictionary themselves are only tested. So is all that's left to the browser: keys
and fingers, what's drawn and where, when the day is saved, and several tabs at once. Stet's pages are
experimental, and this one has only been tried in Chromium. "How the rules are checked" has the detail.

    stet prove
    stet test --scripts    # needs Chromium and Python

## The rules

### Meals and points

- A day has five meals, at which the sponge holds 5, 7, 9, 11 and 14 words.
- In a sentence, a word earns 10, the meal's topic 40, a nested clause 30 times its depth, and playing
  without hints 50. That's multiplied by the number of people quoted. A muddle earns nothing.
- A muddle is marked at the first word where it couldn't be completed *in the room that the sponge had
  left*. So in a sponge of five, "the goose sneezed because Dad" is marked at "because". The page says
  whether the trouble was the word or the room.
- At "Word by word", each word that waits is announced to screen readers.
- "New day" works at any time, and gives an ordinary day, whose talk never ends. Starting a day of
  either kind asks first when the one in play is unfinished, and a word has been soaked or a helping
  wrung, even an empty one. The talk waits for the answer.
- The fridge, the best day and the settings carry over from each day to the next, of either kind.

### Seconds

- Each verdict offers "Seconds, please". A day has three, and they can all go on one meal.
- Seconds have the same topic and an empty sponge. A menu repeats its talk, and an ordinary day has new
  remarks. The day is unfinished until they're wrung.
- A meal's best helping counts, and the earlier on a tie. The scoreboard, the review and the best day
  use that one. The verdict shows the latest, and says if an earlier one still counts.

### The bonus for no hints

- A sentence earns the bonus just when hints were off from its first word until it was wrung. Each
  helping is judged by itself, however short. The verdict's sum shows it as "no hints".
- Hints are the stars and the advice. They're on for a new player, and the star button may switch them
  freely while the sponge is empty. After that, a moment of them loses the bonus, paused or not, and
  neither turning them off nor a reload brings it back.
- While hints are off and the bonus hasn't been lost, the page says so by the sponge's words. It goes
  on saying so when the words can no longer make a sentence, since to stop would be a hint.

### Set menus

- A menu's number is from 1 to 99999999. It fixes the topics, and each word, its speaker and their
  order, whatever the pace, soaking, seconds or reloads.
- Its meals have 10, 15, 15, 20 and 20 remarks, shared equally among the family. Each meal's talk
  mentions its topic, and offers a way to fill the sponge with a sentence, but stars and advice don't
  look ahead. The page counts the remarks whose first word has yet to reach the sponge.
- Once the meal's last word has passed or been soaked, the sponge wrings out what it has, and a
  sentence scores however short it is. A muddle is marked by the sponge's full room. If every word
  fitted, or there are none, the first empty place is marked, and the page says that the talk ran out.
- "Today's menu" starts the one numbered by the local date, as in 20270108, even if it's already in play.
- A link starts its menu, or resumes it if that's the saved day, finished or not. It acts once, since
  the page takes the query off its address. A number is written in digits alone, and a bad one is
  reported and changes nothing.
- A menu's review offers "Play it again" and "Copy result", which copies the number, each meal's
  points, the total and the link, and no sayings.

### The fridge

Every helping that's a sentence is offered to the fridge once, as it's wrung. The six best stay, and a
repeated saying once, at its best. Notes with equal points are in the order that they were pinned, and
Undo puts one back in its old place.

### The grammar

The help has a tour, and grammar.stet has all of it. When it grows, every sentence that was accepted
must still be, for at least as many points. These are its edges:

- A pair that's a subject is plural, and may begin with she, he, it, we, they or you: "you and I
  eloped". It can't begin with I, me, this or that.
- A question may ask for the object: "who can you never trust in the shed". Adverbs, places and a
  why/when clause may trail its verb. A second verb may not, as in "who can you trust and adore".
- Know, forget, hear and understand may be followed by "who" or "what", and then whatever can follow
  "who" in "who sneezed". That's a nested hearsay clause, and doesn't make the sentence a question.

### Reloads, tabs and older saves

- The browser keeps the fridge, the best day, the settings and one day. A reload or a later visit
  brings back that day's menu, meal, topics, helpings that count and seconds left, with the words in
  the sponge and whether they can earn the bonus. It never adds, loses or reorders a word, or changes
  what a saying earned.
- A wrung helping shows its verdict again. One with words in the sponge comes back paused. An ordinary
  day then goes on with new remarks, and a menu from the word after the last one soaked. One with no
  words begins again.
- Each open tab plays its own day. The one that's kept is the one in which a word was last soaked, or
  a helping last begun or wrung.
- But talk that runs out never replaces a day that another tab has saved since this one last saved or
  opened its own. The tab still shows its verdict and offers a sentence to the fridge, and saves once
  you play on there. Soaking the talk's last word is playing, and "Resume" isn't.
- Tabs share the settings, so turning hints on in any tab loses the bonus for each helping that has
  words in it, whether it's open or only saved.
- The game still plays if nothing can be saved, and says so once. A reload then gets the last day that
  could be.
- A saved day that can't be read, or has a word that isn't in the dictionary, gives a new day. A note
  that can't be read or earned nothing is left out, and the fridge says so until it has been saved and
  read again.
- A day from before there were menus comes back as an ordinary day, with three seconds. In one from
  before there was a bonus, no helping that had begun to fill earns it.
- A note keeps the points that it was pinned with, but a saved day's topics and points are worked out
  again. So a release that changes the topics or the scoring changes a saved day's, and one that drops
  a word loses the days that have it. One that changes the remarks' patterns, the dictionary or the
  grammar may change a menu's talk, so day.tests pins the first hundred menus.

### Windows and fingers

"Any window" means one of at least 320 × 550 CSS pixels, or at least 640 × 340.

- In any window, a helping starts with the talk, its speakers' names, the topic and the whole soak
  button in view. In a small one, the sponge's words and the advice may be below it.
- The soak button and the one beside it stay put until the helping is wrung, unless you scroll or resize.
- In any window, the whole scoreboard shows, and so do each clause's name and points. A phone's
  scoreboard has only the meal that's being played, and the day's total.
- A touch that begins on the sponge or the soak button soaks until it's lifted or interrupted, however
  it slides, and opens no context menu. Only a touch that begins elsewhere scrolls the page.

## Known limits

- If the settings can't be saved, a reload forgets that hints were on, and may bring a lost bonus back.
- In a tab that still runs a release from before the bonus, hints may go unnoticed, and changing any
  setting may lose the bonus. On an older release, talk that runs out may still replace another tab's day.
- Two tabs that opened the same saved day count its seconds apart, so they can give more than three.
- A browser has no lock on its storage, so talk that runs out could miss another tab's save that's
  made within a few milliseconds of it.
- An ordinary day's remarks repeat if it's reloaded twice with no word soaked in between.
- If a click on a button such as "Hints" is called off by letting go outside the page, the next Space
  presses that button, which can lose the bonus.
- Going word by word, a slow press takes the next word too.
- On a phone, a long verdict can scroll the speech bubble out of view. On a short one, a notice can
  cover the soak and pause buttons until it's dismissed.
- With forced colors, the clauses' bars and the fridge's dots can't be seen.
- Nobody has listened to the sound, or tried a screen reader or a real phone.

## How the rules are checked

The proofs are about the values that one tab keeps and draws from. They don't cover what's drawn, or
show that a call ends without a panic. A reload may get another tab's day, with fewer points.

**The sponge's words** (day.stet, round.stet, air.stet, saying.stet)

- Proved: A helping begins empty, and gains just the words that pass while the button is held, or the
  one that's over it at a tap. Each word can be taken once, until it has passed. Exactly when the sponge
  is full or the talk has run out, its words become the saying. A saying's text is those words in
  order, but for commas, capitals and a mark at the end.
- Only tested: Holding and letting go, how far the talk moves in a frame, and the punctuation.

**Verdicts** (checker.stet, saying.stet, hints.stet)

- Proved: Whatever fits the grammar is accepted, and nothing else is. "Fits" is defined in
  grammar.stet, apart from the search that decides it.
- Proved: A muddle is marked where the rules say, and the hints go by the same rule. The word is blamed
  just when no sentence of any length could go on from it, and otherwise the room is.
- Only tested: The grammar and the dictionary. In grammar.tests, every way of saying something needs
  an example, which comes with near misses. Two counts of readings notice if a way is added or dropped,
  or an older sentence loses one. Also the explanation's wording, that the advice always has something
  to suggest, that the family's own remarks fit the grammar, and that everyone gets a turn.

**Points** (saying.stet, score.stet, outline.stet)

- Proved: A saying earns what the rules say, and a day what the helpings that count do. With all else
  as good, more speakers or more nesting earns more.
- Proved: The clauses come from a real reading of the words, and there are as many as it has. Each
  spans words that make its kind of clause, and is one deeper for each clause that it's inside. No
  other reading would have earned more.
- Only tested: Which parts of the grammar count as nested clauses, and that each clause begins and
  ends just where that reading has it. That decides how deep a clause is, and so what it earns.

**Seconds** (day.stet)

- Proved: Seconds are served whenever a helping has been wrung and one of the three is left, and they
  keep the topic. None comes back. The best helping counts and earlier meals' sayings stay, so a day's
  points never fall.
- Only tested: That an ordinary day's seconds have new remarks, and when a day counts as unfinished.

**The bonus** (day.stet, round.stet, saying.stet, choices.stet)

A *spell* is an unbroken stretch of time with hints off. Each has a random number, kept with the settings.

- Proved: A sentence earns the bonus just when its first word was soaked, and the sponge was wrung, in
  the same spell. The page's offer goes by the same rule. The bonus changes nothing about a muddle.
- Only tested: That turning hints on in any tab ends the spell, and turning them off begins a new one.
  Once in four billion times, the new one gets the helping's number again.

**Set menus** (day.stet, round.stet, menu.stet)

- Proved: The topics and the talk depend only on the number and the meal. A helping begins with all of
  that talk to come, and what's left is always the end of it. A meal has as many remarks on every menu.
- Checked whenever a meal's talk is made: It mentions the topic, and offers a way to fill the sponge
  with a sentence. It's proved that only talk that passes this check is used.
- Only tested: That such talk is soon found, how many remarks there are and who makes them, the count
  that's shown, links, today's number and the copied result.

**The fridge** (fridge.stet, keepsakes.stet, app.stet)

- Proved: It has at most six sayings, in the rules' order, none twice and none that earned nothing.
  A note has its saying's text, points and speakers. Pinning only turns a saying away, or pushes one
  off, if it's already up with as many points or six others are as good, and never displaces a tie.
- Proved: Taking a note down leaves the others. Undo brings it back to its place, unless its saying is
  up again, or six others are better or older.
- Proved: Of the notes that were read from a save, each that earned something is up at its best, unless
  six others are as good. No other is up, and the fridge knows if any was unreadable or earned nothing.
- Only tested: Finding the notes in a damaged save, that equals keep their saved order, and that the
  player is told. That each sentence is offered, that a note's button takes down that note, and that
  the fridge and the best day are saved.

**Reloads and tabs** (diary.stet, saves.stet)

- Proved: Any day can be written as JSON and rebuilt, with all that the rules say a reload brings back,
  and the same latest verdict, speakers and points. A menu goes on from the right word. That day is
  opened just when all its words are in the dictionary.
- Only tested: That the family says no other words, so that every day that the game saved is opened.
  When the page saves and opens a day, the pause, the new remarks, older, damaged or refused saves, and
  "New day". tabs.tests compares two tabs with a model.

**The page**

- Only tested: That it shows the right words, mark, stars and figures, and that sound doesn't break it.
  windows.tests measures a helping in 75 windows, and the scoreboard and the clauses at 16 widths, with
  the usual size of type. touch.tests uses Chromium's emulated touch.

## The code

It's in site/src, and the styles are in site/styles.

| Files | What they hold |
|-|-|
| day.stet, round.stet, air.stet, sponge.stet | A day, one helping, the floating words and the sponge |
| family.stet, remarks.stet, menu.stet | Who talks, and what they say |
| dictionary.stet, grammar.stet, checker.stet, hints.stet | What a sentence is |
| saying.stet, outline.stet, score.stet, fridge.stet | What a saying earns, and which ones are pinned |
| diary.stet | The saved form of a day, and whether a save is sound |
| proofs/ | The longer lemmas |
| game.stet | The day that this tab is playing, and the moves in it |
| grips.stet, pacing.stet | What's holding the button, and how fast the talk moves |
| saves.stet, keepsakes.stet, choices.stet | The stored day and other tabs, the fridge and best day, and the settings |
| dialogs.stet, links.stet, copying.stet, sounds.stet | Dialogs, a menu's link, the clipboard and the noises |
| in_view.stet, with styles/in_view.css | The focus, and keeping a helping in view |
| app.stet, and the files that end in `_view` | The views |

The files down to proofs/ are rules with no state, and most of the claims are in them.

Tests are filed by subject, beside the code. Layout is in windows.tests, fingers in touch.tests, and
several tabs in tabs.tests. The page's tests share player.tests, which opens and plays the page and
explains its fixed talk, and staging.tests, which sets a scene by way of the saved day. The scripts in
test/ try what a page test can't: the context menu, an assistive tool's click and a refused copy.

The page uses Stet's look, icons, dialog, toasts, tooltips and shortcuts. Space is handled by hand,
since a shortcut can't be held. The fridge doesn't use extra/sortable, since its order is by score.

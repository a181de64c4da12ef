# The Eavesdropping Sponge

You are a sponge by the sink, and the family's talk floats past a word at a time. Hold the button,
the sponge or Space to soak up words, and let go to let them pass. When you're full, you wring
yourself out, and hope that it's a sentence: *Custard hears the vicar ducked.*

A day has five meals, at which the sponge holds 5, 7, 9, 11 and 14 words. A word earns 10, the meal's
topic 40, and a nested clause 30 times its depth. That's multiplied by the number of people quoted.
The six best sayings go on the fridge. The browser keeps those, your best day and your settings, but
a reload starts a new day.

Stars mark the words that fit next, and can be turned off. P pauses, and ? explains the grammar. At
the pace "Word by word", each word waits to be soaked or let past (→), and is announced to screen
readers.

    stet run --watch    # serves the page, and needs Node 22.15 or later
    stet prove
    stet test

It's written in Stet, whose pages are experimental. It has only been tried in Chromium.

## An open question

The brief marks a rejected sentence "at the first word where it could no longer be completed". Here
that means completed *in the room that the sponge had left*. So in a sponge of five, "the goose
sneezed because Dad" is marked at "because", which needed two more words. If room didn't count, a
sentence that just stops short would have no word to mark. The page says whether the trouble was the
word or the room.

## The rules, and how they're checked

These are proved:

- **The sponge returns exactly the words it absorbed, in order.** While it's held, it gains each word
  that passes and nothing else. Otherwise it gains nothing. It wrings itself out exactly when it's
  full (sponge.stet, air.stet, round.stet).
- **Whatever fits the grammar is accepted, and nothing else is** (checker.stet, saying.stet). "Fits"
  is defined in grammar.stet, apart from the search that decides it.
- **A rejected sentence is marked at the first word where it could no longer be completed.** After
  that word, no choice of the game's words could fill the sponge with a sentence. After each earlier
  word, some choice could (checker.stet, saying.stet).
- The hints call a word fitting, or a sentence spoiled, by that same rule (hints.stet).
- With all else equal, more speakers or more nesting gives a higher score (score.stet).
- The fridge has at most six sayings, best first, and none twice. Pinning only turns a saying away,
  or pushes one off, if it's already up with as many points or six others are as good (fridge.stet).

These are only tested:

- That the grammar resembles English. It's small, and rejects some good sentences, such as "Gran
  knows who sneezed".
- That the family's own remarks fit the grammar, and that everyone gets a turn.
- That a word stays in the air until it has passed, and can only be taken once.
- Counting a sentence's speakers, finding its clauses, and punctuating it. If it can be read in
  several ways, the first reading that's found is scored, which may not be the richest.
- Everything on the page: that keys, pointers and fingers hold and let go, that the right words, mark,
  stars and figures are shown, and that the fridge is saved.

Sound is only tested not to break the game. Nobody has listened to it, or tried a screen reader.

## The code

It's in site/src. The state is in game.stet, keepsakes.stet and choices.stet, and the views are in
app.stet and the files that end in `_view`. The rest, but for sounds.stet, are rules with no state.

The page uses Stet's look, icons, dialog, toasts, tooltips and shortcuts. Space is handled by hand,
since a shortcut can't be held. The fridge doesn't use extra/sortable, since its order is by score.

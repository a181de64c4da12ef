# Reviews

## 2027-01-08, of 1a49b10

I played the built page in Chromium: a whole menu, seconds, the bonus, good and bad links, far time
zones, keys in dialogs, double clicks, Undo of six notes, damaged saves, full storage, two tabs (frozen,
gone back to, or on the older release), and about 25 window sizes. Some sponges were filled by way of
the saved day. Outside the page, I tried the advice on 27,000 beginnings, made the talk of 4,000 menus,
and looked for slow 14-word sentences. I found no wrong verdict or score, panic or long wait. Not tried:
a real phone, another browser, a screen reader, or listening to the sound.

### Bugs, worst first

All three are in the layout. The last two were noted when the bonus landed, and are still there.

1. **In a short window, a helping starts with the talk out of view.**
   - Input: open `/?menu=42` in a window of 950 × 490 CSS pixels, which a laptop gives when it's zoomed
     in. Pressing "On to midnight snack" there does the same.
   - Right: the words and the soak button are both in view. README.md says "Each helping starts with
     the talk and the soak button in view".
   - Seen: the page scrolls itself down, leaving only the bottom few pixels of the words' bubbles. No
     word can be read, and the menu's talk is running. At 900 × 500, 950 × 520 and 700 × 490, the
     speakers' names are out of view, and the bubbles run off the top. 932 × 430 and 950 × 550 are fine.
2. **A clause's points can't be read when its bar begins on a line's last word.**
   - Input: on a phone 390 pixels wide, wring "the goose tickled Mum who sneezed again" at lunch. At
     360, "the goose sneezed if Dad wept again" does it too.
   - Right: the bar says "which one +30", since that's the only place that says what the clause earned.
   - Seen: it says "which one", with the last letter cut. The "+30" can't be seen.
3. **At 320 pixels wide, "New day" is cut off after a four-figure midnight snack.**
   - Input: finish a day of 2,070 points, of which the midnight snack earned 1,550.
   - Right: the whole button shows, as it does at 360. The project's own tests use phones 320 wide.
   - Seen: a third of the button is past the scoreboard's edge, and can't be seen.

### For the owner to decide

README.md allows or names each of these, and I saw each one.

- **A tab that nobody plays can replace the saved day.** Open menu 42 in two tabs, and play four meals
  in one, for 1,020 points. Leave the other showing for 64 seconds, touching nothing. Its talk runs
  out, and it saves an empty breakfast. Reloading the first tab then gives a day of 0, with no warning.
  The fridge and the best day survive. Should a helping in which nothing was soaked be able to do that?
- **Two tabs give more than three seconds.** Open a wrung breakfast in both, use all three in one, press
  "On to lunch" in the other, and reload the first. It has three again. The last ticket says this stands.
- **With storage full, a reload brings a lost bonus back.** Soak "you and" with hints off, turn them on
  and off, and reload. The page offers the bonus again. It does say that changes couldn't be saved.
- **A tab on the release before the bonus can take the bonus away.** Changing just the pace there loses
  it for a helping in another tab, though hints were never on. README.md named only the opposite, that
  its hints go unnoticed. I saw that too, for a player whose hints had been off since that release.
- **An ordinary day's "new remarks" can repeat.** Two reloads with no word soaked between them bring
  the same remarks.

## 2027-01-08, a second look, of 528d0b1

The code is the same, and nothing above is repeated here. I looked where that review didn't, in the
built page in Chromium: fingers that move, two fingers, the layout during a helping and as it's wrung,
dark mode, forced colors, large type, the accessibility tree, sound starting before the first tap, a
processor six times slower, an hour of talk with frames stepped by script, and 6,500 random clicks, keys
and reloads. I also gave the page 2,281 generated sayings, by way of the saved day, and compared its
verdicts, marks, reasons and points with a parser of my own for the same grammar. All agreed. I found no
panic, leak or long wait. Touch was Chromium's emulation, and the fonts were fallbacks, so the sizes below
may differ a little elsewhere. Still not tried: a real phone, another browser, a screen reader, or
listening to the sound.

### Bugs, worst first

In each, the player presses to soak and doesn't get the word. On a menu, the talk may not offer it again.

1. **A finger that's holding the sponge stops soaking if it drifts 16 pixels.**
   - Input: open `/?menu=42` on a touch screen of 390 × 664. Hold a finger on the middle of the sponge.
     After "why does", let it slide 20 pixels to the right, still on the sponge, and keep it down.
   - Right: "Why does the sock smell?", for 50, which the same touch gives on the soak button. SPEC.md
     says that holding absorbs whatever is passing, and README.md says "Hold the button, the sponge or
     Space".
   - Seen: the sponge keeps "why does", and the rest goes by while the finger is down. Sliding up or down
     lets go too, and sliding up also scrolls the page. A finger that's quite still works.
2. **On a laptop, the soak button jumps away from the mouse in the middle of a helping.**
   - Input: play `/?menu=42` as far as dinner, in a window of 1366 × 650 CSS pixels. Rest the mouse on the
     middle of "Hold to soak", and click for each starred word: "never lick a cardigan that faints but I".
   - Right: each click soaks its word. The player is watching the talk, and can't watch the button too.
   - Seen: at "but", the sponge's places wrap to a second line, and the button drops about 50 pixels, partly
     out of the window. The click for "I" soaks nothing, nor do later ones, and the talk runs on. It left
     the mouse behind at dinner on all of menus 1 to 10, and at 1280 × 720, at the midnight snack on four
     of them. At 1280 × 600, "cardigan" leaves only the top 13 pixels of the button in the window. At
     1536 × 730 and 1920 × 950, it stayed under the mouse.
3. **After a click on "Hints" is called off, Space turns hints on and loses the bonus.** This one is rare.
   - Input: with hints off, soak a word. Press the mouse on "Hints", think better of it, slide off the top
     of the page and let go. Hints stay off, and the bonus is still offered. Press Space for the next word.
   - Right: it's soaked, as it is if the mouse is let go over the kitchen. Nobody tabbed to that button.
   - Seen: nothing is soaked, hints come on, and the helping's bonus is gone.

### For the owner to decide

- **On a phone, a helping starts with its topic out of view.** At 390 × 664 and 360 × 640, the line that
  names the topic is below the window at breakfast and at the midnight snack, and nothing else names it.
  Sideways, at 844 × 340, the sponge's words are below it too. README.md promises only the talk and the
  button. Should a player have to scroll, while the talk runs, to learn which word earns 40?
- **On a phone, the verdict scrolls the speech bubble away before it appears.** At 390 × 664, menu 42's
  starred midnight snack puts it wholly above the window. At 844 × 340, every meal does.
- **"Word by word" takes two words for a slow press.** On menu 42's waiting "why", a press of 250 ms takes
  that word, and one of 300 ms takes "does" too, which never waited. Holding is meant to soak, but this
  is the pace for those who need time, and a word can't be given back.
- **On a short phone, a notice covers the soak and pause buttons.** At 375 × 553, the one for a bad link
  does, and so does "Your changes couldn't be saved", which was still there after 12 seconds of a menu's
  talk. Both can be dismissed.
- **With forced colors, the clauses' bars and the fridge's speaker dots can't be seen.** The clauses'
  labels can, and the game can be played.

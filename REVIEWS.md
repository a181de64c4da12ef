# Reviews

## 2027-01-08, of 1a49b10

I played the built page in Chromium: a whole menu, seconds, the bonus, good and bad links, far time
zones, keys in dialogs, double clicks, Undo of six notes, damaged saves, full storage, two tabs (frozen,
gone back to, or on the older release), and about 25 window sizes. Some sponges were filled by way of
the saved day. Outside the page, I tried the advice on 27,000 beginnings, made the talk of 4,000 menus,
and looked for slow 14-word sentences. I found no wrong verdict or score, panic or long wait. Not tried:
a real phone, another browser, a screen reader, or listening to the sound.

### Bugs, worst first

All three are in the layout. The last two were noted when the bonus landed, and are still there.

1. **In a short window, a helping starts with the talk out of view.**
   - Input: open `/?menu=42` in a window of 950 × 490 CSS pixels, which a laptop gives when it's zoomed
     in. Pressing "On to midnight snack" there does the same.
   - Right: the words and the soak button are both in view. README.md says "Each helping starts with
     the talk and the soak button in view".
   - Seen: the page scrolls itself down, leaving only the bottom few pixels of the words' bubbles. No
     word can be read, and the menu's talk is running. At 900 × 500, 950 × 520 and 700 × 490, the
     speakers' names are out of view, and the bubbles run off the top. 932 × 430 and 950 × 550 are fine.
2. **A clause's points can't be read when its bar begins on a line's last word.**
   - Input: on a phone 390 pixels wide, wring "the goose tickled Mum who sneezed again" at lunch. At
     360, "the goose sneezed if Dad wept again" does it too.
   - Right: the bar says "which one +30", since that's the only place that says what the clause earned.
   - Seen: it says "which one", with the last letter cut. The "+30" can't be seen.
3. **At 320 pixels wide, "New day" is cut off after a four-figure midnight snack.**
   - Input: finish a day of 2,070 points, of which the midnight snack earned 1,550.
   - Right: the whole button shows, as it does at 360. The project's own tests use phones 320 wide.
   - Seen: a third of the button is past the scoreboard's edge, and can't be seen.

### For the owner to decide

README.md allows or names each of these, and I saw each one.

- **A tab that nobody plays can replace the saved day.** Open menu 42 in two tabs, and play four meals
  in one, for 1,020 points. Leave the other showing for 64 seconds, touching nothing. Its talk runs
  out, and it saves an empty breakfast. Reloading the first tab then gives a day of 0, with no warning.
  The fridge and the best day survive. Should a helping in which nothing was soaked be able to do that?
- **Two tabs give more than three seconds.** Open a wrung breakfast in both, use all three in one, press
  "On to lunch" in the other, and reload the first. It has three again. The last ticket says this stands.
- **With storage full, a reload brings a lost bonus back.** Soak "you and" with hints off, turn them on
  and off, and reload. The page offers the bonus again. It does say that changes couldn't be saved.
- **A tab on the release before the bonus can take the bonus away.** Changing just the pace there loses
  it for a helping in another tab, though hints were never on. README.md named only the opposite, that
  its hints go unnoticed. I saw that too, for a player whose hints had been off since that release.
- **An ordinary day's "new remarks" can repeat.** Two reloads with no word soaked between them bring
  the same remarks.

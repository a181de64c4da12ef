/*
 * A helping has to start with the picture (.stage) in view, and under it the topic and the buttons
 * (#brief). Four things see to that, and windows.tests measures the result.
 *
 * 1. The page's width follows the window's height, so that in a large window nothing has to scroll.
 * 2. In a smaller one, the picture shrinks until it and the brief fit together. This is the one
 *    that makes room for the button.
 * 3. The brief asks for room below it, for the sponge's words and the advice.
 * 4. `show_talk_and_button`, in src/in_view.stet, scrolls to the top, then down as far as the brief
 *    asks, and then back if that has cut off the picture. So what's above the picture is the first
 *    to go out of view, and what's below the brief is the next.
 *
 * The heights below are round figures for the usual size of type, so check them if the header, the
 * scoreboard or the panel changes.
 */

/*
 * 1. The header, the scoreboard, the panel and the margins take about 22.7rem of the height. The
 * picture has the rest, and is 2.4 times as wide as that. The fridge and the margins add 21.4rem to
 * its width, and 2.4 × (100vh - 22.7rem) + 21.4rem is about 240vh - 33rem.
 */
.game { max-width: clamp(60rem, 240vh - 33rem, 100rem) }

/*
 * 2. --shape is the picture's width over its height, and the whole drawing is 1200 by 500. --below
 * is the height that's left for the brief, with room for its words to wrap.
 */
.stage {
  --shape: 2.4;
  --below: 10rem;
  width: min(100%, var(--shape) * (100svh - var(--below)));
}

.stage > svg { width: 100% }

/*
 * A phone shows only the 640 units of the drawing that are near the sponge, so the words stay
 * legible. 1.28 is 640 / 500, and 187.5% is 1200 / 640. 31% of 640 crops about 200 from the left.
 */
@media (max-width: 640px) {
  .stage { --shape: 1.28; --below: 9rem }
  .stage > svg { width: 187.5%; margin-left: -31% }
}

/* A phone that's turned sideways shows the whole kitchen, and its brief is shorter. */
@media (max-height: 480px) and (orientation: landscape) {
  .stage { --shape: 2.4; --below: 7rem }
  .stage > svg { width: 100%; margin-left: 0 }
}

/* 3. This is enough for two rows of words (6.7rem), two lines of advice (2.9rem) and their gaps. */
#brief { scroll-margin-bottom: 10.5rem }

/* A small window has no room for those, so it asks just for a gap under the button. */
@media (max-width: 640px), (max-height: 480px) {
  #brief { scroll-margin-bottom: 0.6rem }
}

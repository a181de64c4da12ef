#!/usr/bin/env python3
# An assistive tool sends a click with no press before it, which soaks just the word that's waiting.
# A page test can't send such a click, so this has Chromium do it.
from chromium import run_in_page

run_in_page(
    query="?menu=42",
    setup="""
localStorage.choices = '{"pace": "word_by_word", "has_sound": false}';

// Chromium's virtual time moves its timers on, and not its frames.
requestAnimationFrame = draw => setTimeout(() => draw(performance.now()), 50);
cancelAnimationFrame = id => clearTimeout(id);
""",
    probe="""
const state = () => `${texts(".passing")} waits, with [${texts(".words .word")}]`;
await pause(5000);
const before = state();
document.querySelector("#soak").click();
await pause(5000);
const seen = `${before}, and then ${state()}`;
document.title = seen == "why waits, with [], and then does waits, with [why]" ? "ok" : seen;
""",
)

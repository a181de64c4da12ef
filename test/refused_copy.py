#!/usr/bin/env python3
# If the browser refuses to copy a note, the page says so. A page test's clipboard never refuses.
from chromium import run_in_page

run_in_page(
    setup="""
localStorage.fridge = '{"notes": [{"text": "A.", "points": 5, "speakers": []}]}';
navigator.clipboard.writeText = navigator.clipboard.write =
  () => Promise.reject(new DOMException("Refused", "NotAllowedError"));
""",
    probe="""
document.querySelector(".note [data-tip=Copy]").click();
await pause(1000);
const told = texts(".toast").join();
const isRight = told.includes("This browser wouldn't copy it.") && !told.includes("Copied.");
document.title = isRight ? "ok" : `The page says "${told}"`;
""",
)

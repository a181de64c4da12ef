#!/usr/bin/env python3
# Whatever soaks when it's pressed has to block the context menu, and nothing else may.
# A page test can't see whether an event's default was prevented, so this asks Chromium itself.
from chromium import run_in_page

run_in_page("""
const allowsMenu = element =>
  element.dispatchEvent(new MouseEvent("contextmenu", { bubbles: true, cancelable: true }));

async function soaksAfter(type, element) {
  element.dispatchEvent(new PointerEvent(type, { bubbles: true, pointerId: 1, isPrimary: true }));
  await pause();
  return document.querySelector("#soak").ariaPressed == "true";
}

const faults = [], soakers = [];
for (const element of document.querySelectorAll("main *")) {
  if (!element.isConnected) continue;
  const blocksMenu = !allowsMenu(element), soaks = await soaksAfter("pointerdown", element);
  await soaksAfter("pointerup", document.querySelector("main"));
  if (soaks) soakers.push(element);
  if (soaks != blocksMenu) faults.push(`<${element.localName} class="${element.classList}">`);
}

for (const selector of ["#soak", ".sponge"]) {
  if (!soakers.includes(document.querySelector(selector))) faults.push(`${selector} doesn't soak`);
}

document.title = faults.length ? `${faults.length} faults, such as ${faults[0]}` : "ok";
""")

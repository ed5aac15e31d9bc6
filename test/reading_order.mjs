#!/usr/bin/env node
// Reads the name and the note off the sheet from left to right, by where each character is drawn.
import assert from "node:assert/strict";
import { with_tab } from "./support/chromium.mjs";

// For each name and note on the sheet, its lines as they're drawn. This runs in the page.
function read_sheet() {
  return [...document.querySelectorAll(".customer, .note")].map((element) => {
    const lines = [];
    const texts = document.createTreeWalker(element, NodeFilter.SHOW_TEXT);
    while (texts.nextNode()) {
      const text = texts.currentNode;
      if (text.parentElement.matches(".note > strong")) continue;
      for (let at = 0; at < text.length; at++) {
        const range = new Range();
        range.setStart(text, at);
        range.setEnd(text, at + 1);
        const { x, y, width, height } = range.getBoundingClientRect();
        if (width === 0) continue;
        if (!(Math.abs(lines.at(-1)?.y - y) < height / 2)) lines.push({ y, drawn: [] });
        lines.at(-1).drawn.push({ x, character: text.data[at] });
      }
    }

    return lines.map(({ drawn }) => drawn.sort((a, b) => a.x - b.x).map((it) => it.character).join("").trim());
  });
}

const backward = (words) => [...words].reverse().join("");

await with_tab(async (tab) => {
  await tab.click("Cap a wall");
  await tab.type("Wall width", "7 5/8");
  await tab.type("Wall length", "24 ft");
  for (const label of ["Place", "Outdoors", "Joints", "One closed"]) await tab.click(label);

  // Gives the name on the piece, its strap and its plate, and then the note, on screen and in print.
  async function drawn(name, note = name) {
    await tab.click("Name");
    await tab.type("Your name and phone", name);
    await tab.type("Anything else", note);
    await tab.click("Sheet");
    await tab.wait_for("article");
    const on_screen = await tab.run(read_sheet);
    await tab.send("Emulation.setEmulatedMedia", { media: "print" });
    const in_print = await tab.run(read_sheet);
    await tab.send("Emulation.setEmulatedMedia", { media: "" });
    return [...on_screen, ...in_print];
  }

  async function expect_everywhere(typed, from_the_left) {
    assert.deepEqual(await drawn(typed), Array(8).fill([from_the_left]));
  }

  await expect_everywhere("Ann Lee 555-0142", "Ann Lee 555-0142");
  await expect_everywhere("محمد علي 555-123-4567", `555-123-4567 ${backward("محمد علي")}`);
  await expect_everywhere("דוד לוי 555 123 4567", `555 123 4567 ${backward("דוד לוי")}`);
});

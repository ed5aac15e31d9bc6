#!/usr/bin/env node
// Reads the name and the note off the sheet from left to right, by where each character is drawn.
import assert from "node:assert/strict";
import { with_tab } from "./support/chromium.mjs";

// For each name and note on the sheet, its lines as they're drawn. This runs in the page.
function read_sheet() {
  return [...document.querySelectorAll(".customer, .note")].map((element) => {
    const lines = [];
    const texts = document.createTreeWalker(element, NodeFilter.SHOW_TEXT);
    while (texts.nextNode()) {
      const text = texts.currentNode;
      if (text.parentElement.matches(".note > strong")) continue;
      for (let at = 0; at < text.length; at++) {
        const range = new Range();
        range.setStart(text, at);
        range.setEnd(text, at + 1);
        const { x, y, width, height } = range.getBoundingClientRect();
        if (width === 0) continue;
        if (!(Math.abs(lines.at(-1)?.y - y) < height / 2)) lines.push({ y, drawn: [] });
        lines.at(-1).drawn.push({ x, character: text.data[at] });
      }
    }

    return lines.map(({ drawn }) => drawn.sort((a, b) => a.x - b.x).map((it) => it.character).join("").trim());
  });
}

const backward = (words) => [...words].reverse().join("");

await with_tab(async (tab) => {
  await tab.click("Cap a wall");
  await tab.type("Wall width", "7 5/8");
  await tab.type("Wall length", "24 ft");
  for (const label of ["Place", "Outdoors", "Joints", "One closed"]) await tab.click(label);

  // Gives the name on the piece, its strap and its plate, and then the note, on screen and in print.
  async function drawn(name, note = name) {
    await tab.click("Name");
    await tab.type("Your name and phone", name);
    await tab.type("Anything else", note);
    await tab.click("Sheet");
    await tab.wait_for("article");
    const on_screen = await tab.run(read_sheet);
    await tab.send("Emulation.setEmulatedMedia", { media: "print" });
    const in_print = await tab.run(read_sheet);
    await tab.send("Emulation.setEmulatedMedia", { media: "" });
    return [...on_screen, ...in_print];
  }

  async function expect_everywhere(typed, from_the_left) {
    assert.deepEqual(await drawn(typed), Array(8).fill([from_the_left]));
  }

  await expect_everywhere("Ann Lee 555-0142", "Ann Lee 555-0142");
  await expect_everywhere("محمد علي 555-123-4567", `555-123-4567 ${backward("محمد علي")}`);
  await expect_everywhere("דוד לוי 555 123 4567", `555 123 4567 ${backward("דוד לוי")}`);

  // However a number is written and wherever it stands, it's drawn as typed, among words in order.
  const numbers = [
    "555-123-4567", "555 123 4567", "555.123.4567", "555 – 123 – 4567", "+1 (555) 123-4567",
    "(555) 123-4567", "555) 123 4567", "٥٥٥ ١٢٣ ٤٥٦٧", "۵۵۵-۱۲۳-۴۵۶۷", "7 5/8", "7½", ".040", "$1,000",
  ];

  for (const [name, word] of [["محمد علي", "مساء"], ["דוד לוי", "בערב"]]) {
    const [eman, drow] = [backward(name), backward(word)];
    for (const number of numbers) {
      await expect_everywhere(`${name} ${number}`, `${number} ${eman}`);
      await expect_everywhere(`${number} ${name}`, `${eman} ${number}`);

      // Each line of a note has its own direction.
      const lines = [
        [`${name}: ${number}, ${word}.`, `.${drow} ,${number} :${eman}`],
        [`Call ${name} ${number} today.`, `Call ${eman} ${number} today.`],
        [`${name} ${number} ext. 12`, `${eman} ${number} ext. 12`],
        [`Ann Lee ${number}`, `Ann Lee ${number}`],
      ];

      const note = (await drawn(name, lines.map(([typed]) => typed).join("\n"))).at(-1);
      assert.deepEqual(note, lines.map(([, from_the_left]) => from_the_left));
    }

    // A bracket is drawn mirrored where it goes with the words, and as typed where it doesn't.
    await expect_everywhere(`${name} 555 123 (2 ${word})`, `)${drow} 2( 555 123 ${eman}`);
    await expect_everywhere(`${name} (555 123)`, `(555 123) ${eman}`);

    // Wherever a line ends, it doesn't part a number's groups.
    for (let count = 20; count < 58; count++) {
      const notes = await drawn(name, `${`${word} `.repeat(count)}555 123 4567`);
      assert([notes[3], notes[7]].every((lines) => lines.at(-1).startsWith("555 123 4567")), notes);
    }
  }
});

#!/usr/bin/env node
// However the browser is asked to undo or redo, a box only gets a text that it has had before.
import assert from "node:assert/strict";
import { withPage } from "./lib/chromium.mjs";

const job = { sheet: "8 flour @1\n8 flour @1", cartons: "flour 400x300x200 12 90\ntea 400x300x200 2 9" };
const box = `document.querySelector("textarea")`;

const ways = {
  "the Edit menu": (page, command) => page.press({ key: "F24", commands: [command] }),
  "the Edit menu, from outside the box": async (page, command) => {
    await page.run(`${box}.blur()`);
    await page.press({ key: "F24", commands: [command] });
  },
  "a script, such as an extension's": async (page, command) => {
    await page.run(`document.execCommand("${command}")`);
    await page.drawn();
  },
};

for (const [drawer, whole] of [["Sheet", job.sheet], ["Cartons", job.cartons]]) {
  const shortened = whole.slice(0, whole.indexOf("\n") + 1);
  for (const [way, ask] of Object.entries(ways)) {
    await withPage(job, async (page) => {
      await page.click(drawer);
      const deleteLastLine = async () => {
        await page.run(`${box}.focus(); ${box}.setSelectionRange(${shortened.length}, ${whole.length})`);
        await page.press({ key: "Backspace", windowsVirtualKeyCode: 8 });
      };
      const text = () => page.run(`${box}.value`);

      await deleteLastLine();
      await ask(page, "undo");
      assert.equal(await text(), whole, `${drawer}: ${way} takes back a deletion`);

      await deleteLastLine();
      await page.click("Undo");
      for (const command of ["undo", "redo", "redo", "undo", "undo"]) {
        await ask(page, command);
        const found = await text();
        assert.ok([whole, shortened].includes(found), `${drawer}: ${command} by ${way} gave ${JSON.stringify(found)}`);
      }
    });
  }
}

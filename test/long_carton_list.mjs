#!/usr/bin/env node
// With 10,000 cartons listed, a key in the sheet takes at most about twice what it does with 200.
import assert from "node:assert/strict";
import { withPage } from "./lib/chromium.mjs";

const brands = `acme alder birch bright castle cedar clover crown dale elm fenland glen harbour heath
  ivy kings lark maple meadow north oak pine river stone vale`.split(/\s+/);
const kinds = `organic plain fine coarse dark light smoked salted sweet spiced golden wild fresh dried
  mild rich classic rustic select value`.split(/\s+/);
const goods = `flour pasta rice oats sugar beans lentils crisps biscuits crackers noodles coffee tea cocoa
  honey jam nuts raisins barley couscous`.split(/\s+/);

const names = brands.flatMap((brand) => kinds.flatMap((kind) => goods.map((it) => `${brand} ${kind} ${it}`)));

// 26 pallets of 7 layers, all of them from the first 200 cartons.
function lorry(listed, write) {
  const lines = ["Route: Deli, School"];
  for (let pallet = 0; pallet < 26; pallet++) {
    lines.push(`Pallet ${pallet + 1}`);
    for (let level = 0; level < 7; level++) {
      lines.push(write(listed[((pallet * 7 + level) * 37) % 200], level < 4 ? "School" : "Deli", level));
    }
  }
  return lines.join("\n");
}

// Types a line at the end of the sheet, and returns the mean time for a key in ms. That's the page's
// own processor time, which other work on the machine hardly changes.
function timeTyping(listed, sheet, line) {
  const cartons = listed.map((name) => `${name}\t400\t300\t200\t6\t90`).join("\n");
  return withPage({ sheet, cartons }, async (page) => {
    const text = (selector) => page.run(`document.querySelector("${selector}").textContent`);
    const spent = async () =>
      (await page.send("Performance.getMetrics")).metrics.find(({ name }) => name === "TaskDuration").value;

    assert.equal(await text("h2"), "Passed for loading");
    await page.run(`document.querySelector("textarea").focus()`);
    await page.press({ key: "End", windowsVirtualKeyCode: 35, commands: ["moveToEndOfDocument"] });
    await page.press({ key: "Enter", text: "\r", windowsVirtualKeyCode: 13 });
    await page.send("Performance.enable", { timeDomain: "threadTicks" });
    const before = await spent();
    for (const key of line) await page.press({ key, text: key });
    const mean = (1000 * ((await spent()) - before)) / line.length;

    assert.match(await text(".note"), /^Too tall:\s1750\smm/);
    return mean;
  });
}

async function compare(title, listed, write) {
  const [sheet, line] = [lorry(listed, write), write(listed[0], "Deli", 7)];
  const short = await timeTyping(listed.slice(0, 200), sheet, line);
  const long = await timeTyping(listed, sheet, line);
  console.log(`${title}: ${short.toFixed(0)} ms with 200 cartons, and ${long.toFixed(0)} ms with ${listed.length}`);
  if (long > 2 * short) process.exitCode = 1;
}

await compare("plain layers", names, (name, stop) => `8 ${name} for ${stop}`);

// Every name has one word in common and one of its own, and the sheet has each kind of line that's
// looked up in the list: layers with labels, packaging or no stop, headings and captions.
await compare(
  "other notations",
  names.map((name, at) => `house ${10_000 + at} ${name}`),
  (name, stop, level) => {
    if (level === 0) return `Note: dock 4 loading\nL1 ${stop}: 8 cases of ${name}`;
    return level === 4 ? `Layer 5: ${name} x8 -> ${stop}` : `8 ${name}`;
  },
);

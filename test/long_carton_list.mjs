#!/usr/bin/env node
// With 10,000 cartons listed, a key in the sheet takes at most about twice what it does with 200.
import assert from "node:assert/strict";
import { withPage } from "./lib/chromium.mjs";

const brands = `acme alder birch bright castle cedar clover crown dale elm fenland glen harbour heath
  ivy kings lark maple meadow north oak pine river stone vale`.split(/\s+/);
const kinds = `organic plain fine coarse dark light smoked salted sweet spiced golden wild fresh dried
  mild rich classic rustic select value`.split(/\s+/);
const goods = `flour pasta rice oats sugar beans lentils crisps biscuits crackers noodles coffee tea cocoa
  honey jam nuts raisins barley couscous`.split(/\s+/);

const names = brands.flatMap((brand) => kinds.flatMap((kind) => goods.map((it) => `${brand} ${kind} ${it}`)));

// 26 pallets of 7 layers, all of them from the first 200 cartons.
function lorry(listed, write) {
  const lines = ["Route: Deli, School"];
  for (let pallet = 0; pallet < 26; pallet++) {
    lines.push(`Pallet ${pallet + 1}`);
    for (let level = 0; level < 7; level++) {
      lines.push(write(listed[((pallet * 7 + level) * 37) % 200], level < 4 ? "School" : "Deli", level));
    }
  }
  return lines.join("\n");
}

const text = (page, selector) => page.run(`document.querySelector("${selector}").textContent`);

// In ms of the page's own processor time, which other work on the machine changes least.
async function timeKey(page, key) {
  const spent = async () =>
    (await page.send("Performance.getMetrics")).metrics.find(({ name }) => name === "TaskDuration").value;
  const before = await spent();
  await page.press({ key, text: key });
  return 1000 * ((await spent()) - before);
}

// Types a line at the end of the sheet in each page, and returns their mean times for a key. They take
// turns, so a busy moment slows them alike.
async function timeTyping(pages, line) {
  for (const page of pages) {
    assert.equal(await text(page, "h2"), "Passed for loading");
    await page.run(`document.querySelector("textarea").focus()`);
    await page.press({ key: "End", commands: ["moveToEndOfDocument"] });
    await page.press({ key: "Enter", text: "\r", windowsVirtualKeyCode: 13 });
    await page.send("Performance.enable", { timeDomain: "threadTicks" });
  }

  const means = pages.map(() => 0);
  for (const key of line) {
    for (const [at, page] of pages.entries()) means[at] += (await timeKey(page, key)) / line.length;
  }

  // The new layer was read, and is the pallet's eighth.
  for (const page of pages) assert.match(await text(page, ".note"), /^Too tall:\s1750\smm/);
  return means;
}

async function compare(title, listed, write) {
  const job = (count) => ({
    sheet: lorry(listed, write),
    cartons: listed.slice(0, count).map((name) => `${name}\t400\t300\t200\t6\t90`).join("\n"),
  });
  const [short, long] = await withPage(job(200), (first) =>
    withPage(job(10_000), (second) => timeTyping([first, second], write(listed[0], "Deli", 7))),
  );
  console.log(`${title}: ${short.toFixed(0)} ms with 200 cartons, and ${long.toFixed(0)} ms with 10,000`);
  if (long > 2 * short) process.exitCode = 1;
}

await compare("plain layers", names, (name, stop) => `8 ${name} for ${stop}`);

// Every name has one word in common and one of its own, and the sheet has each kind of line that's
// looked up in the list: layers with labels, packaging or no stop, headings and captions.
await compare(
  "other notations",
  names.map((name, at) => `house ${10_000 + at} ${name}`),
  (name, stop, level) => {
    if (level === 0) return `Note: dock 4 loading\nL1 ${stop}: 8 cases of ${name}`;
    return level === 4 ? `Layer 5: ${name} x8 -> ${stop}` : `8 ${name}`;
  },
);

#!/usr/bin/env node
// Both bars of votes show both numbers, whole and readable, and each side's length is its share of
// the votes. This reads their pixels.
import { withTab } from "./support/chromium.mjs";

const a = "top_left_front", b = "top_right_front";

// At 770 pixels, the grin's bar is about as short as it gets.
const sizes = [[1366, 768], [390, 800], [770, 1000]];

// Either side may have no votes, a few or most, with one to three digits.
const splits = [[0, 1], [0, 24], [1, 1], [1, 23], [2, 22], [10, 110]].flatMap(([few, many]) =>
  few === many ? [[few, many]] : [[few, many], [many, few]]);

// These run in the page, down to `faultsOf`.
function saveClass(lists) {
  const smiles = lists.map((lost, id) => ({ id, name: { text: `Child ${id}` }, history: { lost } }));
  localStorage.setItem("whole-class-smiles", JSON.stringify({ stet_version: 2, class: smiles }));
}

async function choosePair(...teeth) {
  for (const [at, menu] of document.querySelectorAll(".ballot select").entries()) {
    menu.value = teeth[at];
    for (const type of ["input", "change"]) menu.dispatchEvent(new Event(type, { bubbles: true }));
    await new Promise(requestAnimationFrame);
  }
}

// Finds each number, and makes a black copy of it that nothing can cover or cut off.
function findNumbers(selector) {
  const bar = document.querySelector(selector), texts = document.createTreeWalker(bar, NodeFilter.SHOW_TEXT);
  for (const animation of document.getAnimations()) animation.cancel();
  bar.scrollIntoView({ block: "center", behavior: "instant" });
  window.copies = [];
  const numbers = [];
  while (texts.nextNode()) {
    const text = texts.currentNode, range = new Range();
    range.selectNode(text);
    const box = range.getBoundingClientRect(), copy = document.createElement("div");
    copy.textContent = text.data;
    copy.style.font = getComputedStyle(text.parentElement).font;
    copy.style.cssText += `position: fixed; z-index: 99; left: ${box.x}px; top: ${box.y}px;
      line-height: ${box.height}px; color: black; background: white; outline: 1px solid white`;
    copies.push(copy);
    numbers.push({ text: text.data, box: box.toJSON() });
  }

  return numbers;
}

function sharesOf(selector) {
  const bar = document.querySelector(selector), width = (it) => it.getBoundingClientRect().width;
  return [...bar.querySelectorAll("[data-letter]")].map((side) => width(side) / width(bar));
}

// A number can be read if each solid pixel of its copy stands out from what's behind it.
async function areReadable(numbers, ...pictures) {
  const [drawn, blank, copied] = await Promise.all(pictures.map(async (png) => {
    const pen = new OffscreenCanvas(innerWidth, innerHeight).getContext("2d", { willReadFrequently: true });
    pen.drawImage(await createImageBitmap(new Blob([Uint8Array.from(atob(png), (c) => c.charCodeAt(0))])), 0, 0);
    return pen;
  }));

  function lightIn(pen, { x, y, width, height }) {
    const bytes = pen.getImageData(x, y, width, height).data, linear = (at) => (bytes[at] / 255) ** 2.2;
    const light = (at) => 0.2126 * linear(at) + 0.7152 * linear(at + 1) + 0.0722 * linear(at + 2);
    return Array.from({ length: bytes.length / 4 }, (_, pixel) => light(pixel * 4));
  }

  const contrast = (x, y) => (Math.max(x, y) + 0.05) / (Math.min(x, y) + 0.05);
  return numbers.map(({ box }) => {
    const [ink, ground] = [lightIn(drawn, box), lightIn(blank, box)];
    const solid = lightIn(copied, box).flatMap((light, at) => light < 0.002 ? [at] : []);
    return solid.length > 5 && solid.every((at) => contrast(ink[at], ground[at]) >= 4.5);
  });
}

async function faultsOf(tab, bar, votes) {
  const numbers = await tab.run(findNumbers, bar), drawn = await tab.screenshot();
  const fill = (color) => tab.run((it, to) => { document.querySelector(it).style.webkitTextFillColor = to; }, bar, color);
  await fill("transparent");
  const blank = await tab.screenshot();
  await tab.run(() => document.body.append(...copies));
  const readable = await tab.run(areReadable, numbers, drawn, blank, await tab.screenshot());
  await tab.run(() => copies.forEach((copy) => copy.remove()));
  await fill("");

  const shares = await tab.run(sharesOf, bar), total = Math.max(votes[0] + votes[1], 1), faults = [];
  for (const [at, count] of votes.entries()) {
    if (numbers[at]?.text !== `${count}` || !readable[at]) faults.push(`doesn't show ${count}`);
    if (!(Math.abs(shares[at] - count / total) < 0.002)) faults.push(`has the wrong length for ${count}`);
  }

  if (numbers[0]?.box.right > numbers[1]?.box.left) faults.push("runs its numbers together");
  return faults;
}

await withTab(async (tab) => {
  await tab.open(...sizes[0]);
  for (const size of sizes) for (const scheme of ["light", "dark"]) {
    async function look(bar, votes) {
      for (const fault of await faultsOf(tab, `${bar} .rope`, votes)) {
        console.log(`At ${size.join(" by ")}, in ${scheme}, the bar in ${bar} at ${votes.join(" to ")} ${fault}.`);
        process.exitCode = 1;
      }
    }

    for (const [first, second] of splits) {
      await tab.run(saveClass, [...Array(first).fill([a, b]), ...Array(second).fill([b, a])]);
      await tab.open(...size, "reduce", scheme);
      await tab.run(choosePair, a, b);
      await look(".ballot", [first, second]);

      // The grin only hesitates if both teeth have a vote.
      if (first === 0 || second === 0) continue;
      await tab.run(() => document.querySelector("[aria-label='Step forward']").click());
      await look(".stage", [first, second]);
    }

    await tab.run(choosePair, "top_left_back", "top_right_back");
    await look(".ballot", [0, 0]);
  }
});

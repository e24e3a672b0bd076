#!/usr/bin/env node
// Stet's page tests run no animations, and can't read a style. This presses teeth that are moving.
import assert from "node:assert/strict";
import { withTab } from "./support/chromium.mjs";

// The invented class hesitates between these two, and then drops the first.
const first = "[data-socket=bottom_left_front]", second = "[data-socket=bottom_right_front]";

// Holds every animation at this time. This and the next two run in the page.
function freeze(ms) {
  for (const animation of document.getAnimations()) {
    animation.pause();
    animation.currentTime = ms;
  }
}

// A point this far across and down a tooth's place, and whether a press there reaches that tooth.
function spotIn(socket, across, down) {
  const box = document.querySelector(`${socket} .reach`).getBoundingClientRect();
  const x = box.x + box.width * across, y = box.y + box.height * down;
  return { point: { x, y }, isReached: document.elementFromPoint(x, y).matches(`${socket} *`) };
}

function fadedTeeth() {
  const sockets = [...document.querySelectorAll(".socket")];
  return sockets.filter((it) => getComputedStyle(it).opacity !== "1").map((it) => it.dataset.socket);
}

await withTab(async (tab) => {
  const click = (selector) => tab.run((it) => document.querySelector(it).click(), selector);
  await tab.open(1366, 768, "no-preference");
  await click("[aria-label='Step forward']");
  await tab.waitFor(".loose");

  // A slow press counts, though the tooth turns under it.
  await tab.run(freeze, 140);
  const corner = await tab.run(spotIn, first, 0.2, 0.14);
  await tab.mouse("mousePressed", corner.point);
  await tab.run(freeze, 280);
  await tab.mouse("mouseReleased", corner.point);
  assert.equal(await tab.run(() => document.querySelector(".answer")?.textContent), "You guessed it!");

  // As it falls, it swells over the tooth before it, and mustn't take that one's press.
  for (let ms = 0; ms < 900; ms += 100) {
    await tab.run(freeze, ms);
    const { isReached } = await tab.run(spotIn, "[data-socket=bottom_left_side]", 0.75, 0.3);
    assert(isReached, `the neighbor is covered after ${ms} ms`);
  }

  // Stet's look fades a button that can't be pressed, which would spoil the gaps and the show.
  await click(".play");
  await tab.waitFor(`${second}[aria-disabled=true]`);
  await new Promise((resolve) => setTimeout(resolve, 300));
  assert.deepEqual(await tab.run(fadedTeeth), []);
});

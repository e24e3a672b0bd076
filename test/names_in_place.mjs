#!/usr/bin/env node
// No name draws over another child's smile, or over the page's words and buttons, and a real name
// shows whole. This reads the pixels wherever the page shows a name.
import { withTab } from "./support/chromium.mjs";
import { faultsOf } from "./support/ink.mjs";

const laptop = [1366, 768];
const plainNames = "Ada Bo Cy Di Eve Flo Gus Hal Ivy Jo Kit Lu Max Oz Pia Raj Sam Tia".split(" ");

const smile = (text, id) => ({ id, name: { text }, history: { lost: ["top_left_front"] } });

function save(tab, smiles) {
  const text = JSON.stringify({ stet_version: 2, class: smiles });
  return tab.run((it) => localStorage.setItem("whole-class-smiles", it), text);
}

function click(tab, label) {
  return tab.run((wanted) => {
    const buttons = [...document.querySelectorAll("button")];
    buttons.find((button) => (button.ariaLabel ?? button.textContent) === wanted).click();
  }, label);
}

// Opens a class of these names, and follows one of them round the page.
async function follow(tab, size, names, { title, name, isReal }) {
  function report(place, fault) {
    console.log(`At ${size.join(" by ")}, ${title} in ${place} ${fault}.`);
    process.exitCode = 1;
  }

  async function look(place, selector) {
    await tab.waitFor(selector);

    // A message stays for as long as the pointer is on it.
    if (selector === ".toast") await tab.hover(selector);
    for (const fault of await faultsOf(tab, selector, name, isReal)) report(place, fault);
  }

  await save(tab, names.map(smile));
  await tab.open(...size);
  const count = await tab.run(() => document.querySelectorAll(".portrait").length);
  if (count !== names.length) throw new Error(`With ${title}, ${count} smiles were shown.`);
  await look("the small smiles", ".portrait");
  await look("the voters", ".voters li");
  await click(tab, `${name}'s smile`);
  await look("its form", ".editor");
  await click(tab, "Remove");
  await look("the message that it's removed", ".toast");
}

await withTab(async (tab) => {
  await tab.open(...laptop);
  const cases = [
    { title: "a Z with 5,000 accents", name: "Z" + "\u0301".repeat(5000) },
    { title: "Nguyễn", name: "Nguyễn", isReal: true },
    { title: "Ångström", name: "Ångström", isReal: true },
  ];

  for (const each of cases) await follow(tab, laptop, [...plainNames, ...cases.map((it) => it.name)], each);
});

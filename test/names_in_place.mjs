#!/usr/bin/env node
// No name draws over another child's smile, or over the page's words and buttons, and a real name
// shows whole. This reads the pixels wherever the page shows a name.
import { withTab } from "./support/chromium.mjs";
import { faultsOf } from "./support/ink.mjs";

const laptop = [1366, 768], phone = [360, 740];
const plainNames = "Ada Bo Cy Di Eve Flo Gus Hal Ivy Jo Kit Lu Max Oz Pia Raj Sam Tia".split(" ");

const smile = (text, id) => ({ id, name: { text }, history: { lost: ["top_left_front"] } });

function save(tab, smiles) {
  const text = JSON.stringify({ stet_version: 2, class: smiles });
  return tab.run((it) => localStorage.setItem("whole-class-smiles", it), text);
}

function click(tab, label) {
  return tab.run((wanted) => {
    const buttons = [...document.querySelectorAll("button")];
    buttons.find((button) => (button.ariaLabel ?? button.textContent) === wanted).click();
  }, label);
}

// A field cuts its text off at the edges of its one line. This runs in the page.
function fitsItsField() {
  const field = document.getElementById("name"), style = getComputedStyle(field);
  const pen = new OffscreenCanvas(1, 1).getContext("2d");
  pen.font = `${style.fontSize} ${style.fontFamily}`;
  const text = pen.measureText(field.value);
  const spare = (parseFloat(style.lineHeight) - text.fontBoundingBoxAscent - text.fontBoundingBoxDescent) / 2;
  return text.actualBoundingBoxAscent <= text.fontBoundingBoxAscent + spare
    && text.actualBoundingBoxDescent <= text.fontBoundingBoxDescent + spare;
}

// Opens a class of these names, and follows one of them round the page.
async function follow(tab, size, names, { title, name, isReal }) {
  function report(place, fault) {
    console.log(`At ${size.join(" by ")}, ${title} in ${place} ${fault}.`);
    process.exitCode = 1;
  }

  async function look(place, selector) {
    await tab.waitFor(selector);

    // A message stays for as long as the pointer is on it.
    if (selector.startsWith(".toast")) await tab.hover(selector);
    for (const fault of await faultsOf(tab, selector, name, isReal)) report(place, fault);
  }

  await save(tab, names.map(smile));
  await tab.open(...size);
  const count = await tab.run(() => document.querySelectorAll(".portrait").length);
  if (count !== names.length) throw new Error(`With ${title}, ${count} smiles were shown.`);
  await look("the small smiles", ".portrait");
  await look("the voters", ".voters li");
  await click(tab, `${name}'s smile`);
  await look("its form", ".editor");
  if (isReal && !await tab.run(fitsItsField)) report("its field", "isn't whole");
  await click(tab, "Remove");
  await look("the message that it's removed", ".toast");

  // Undo is refused if another child has taken the name, or if the smile has come back changed.
  const id = names.indexOf(name), others = names.map(smile).filter((it) => it.id !== id);
  const since = size === phone ? smile(name, names.length) : { ...smile(name, id), history: { lost: [] } };
  await save(tab, [...others, since]);
  await click(tab, "Undo");
  await look("the message that refuses Undo", ".toast:not(:has(button + button))");
}

// Like the text that a glitch generator makes, each letter has a few marks or many, of any kind.
function glitchy(letters, most) {
  let seed = most;
  const below = (limit) => (seed = seed * 48271 % 2147483647) % limit;
  const marks = () => Array.from({ length: 1 + below(most) }, () => String.fromCodePoint(0x300 + below(0x70)));
  return [...letters].map((letter) => letter === " " ? letter : letter + marks().join("")).join("");
}

const spilling = {
  "marks that run down": "w" + "\u0316".repeat(300),
  "marks with joiners between": "Q" + "\u0301\u0301\u200D".repeat(100),
  "piles on two lines": "wwwwwwwww wwwwwwwwww".replace(/w/g, "w" + "\u0301".repeat(30) + "\u0316".repeat(30)),
  "a few marks on each letter": glitchy("Maximilian Wolfgang", 6),
  "many marks on each letter": glitchy("Maximilian Wolfgang", 60),
  "marks that run sideways": "Q" + "\u0489".repeat(300),
  "one endless letter": "\u1100".repeat(300),
  "one endless emoji": "👩" + "\u200D👩".repeat(100),
};

// These have the tallest and deepest stacks of marks, and the widest letters.
const real = ["ẨN NGUYỄN", "Ấn Nguyễn".normalize("NFD"), "Ọ̀ṣọ́ Ǻsa Ģirts", "ນ້ຳຜຶ້ງ", "مُحَمَّدٍ", "W".repeat(20)];

await withTab(async (tab) => {
  await tab.open(...laptop);
  const cases = [
    { title: "a Z with 5,000 accents", name: "Z" + "\u0301".repeat(5000) },
    { title: "Nguyễn", name: "Nguyễn", isReal: true },
    { title: "Ångström", name: "Ångström", isReal: true },
  ];

  for (const each of cases) await follow(tab, laptop, [...plainNames, ...cases.map((it) => it.name)], each);

  // A phone has the least room, and wraps the most messages.
  for (const each of [
    ...Object.entries(spilling).map(([title, name]) => ({ title, name })),
    ...real.map((name) => ({ title: name, name, isReal: true })),
  ]) {
    const names = [...plainNames.slice(0, 6), each.name, ...plainNames.slice(12)];
    await follow(tab, phone, names, each);
  }
});

// Finds the pixels that a name draws, by taking a picture of the page with it and one without.
// Apart from `faultsOf`, these functions run in the page.

// Wraps the name in a span, which changes nothing that's drawn. A name runs from its first two
// characters to the page's next words, since the page may have cut some of it off.
function pickOut(selector, name) {
  const start = [...name].slice(0, 2).join("");
  const texts = [...document.querySelectorAll(`${selector}, ${selector} *`)]
    .flatMap((element) => [...element.childNodes])
    .filter((node) => node instanceof Text && node.data.includes(start));
  if (texts.length !== 1) throw new Error(`${selector} shows the name ${texts.length} times`);

  const [text] = texts, at = text.data.indexOf(start);
  const [, shown, after] = text.data.slice(at).match(/^(.*?)('s smile.*| in the class.*|)$/);
  const span = Object.assign(document.createElement("span"), { id: "ink", textContent: shown });
  const line = document.createElement("span");
  line.append(text.data.slice(0, at), span, after);
  text.replaceWith(line);
  window.putBack = () => line.replaceWith(text);

  // Nothing else may change between the pictures.
  document.body.style.caretColor = "transparent";
  for (const animation of document.getAnimations()) animation.cancel();
  span.scrollIntoView({ block: "center", inline: "start", behavior: "instant" });
  return shown;
}

async function changedPixels(...pictures) {
  const [a, b] = await Promise.all(pictures.map(async (png) => {
    const picture = await createImageBitmap(new Blob([Uint8Array.from(atob(png), (c) => c.charCodeAt(0))]));
    const pen = new OffscreenCanvas(innerWidth, innerHeight).getContext("2d", { willReadFrequently: true });
    pen.drawImage(picture, 0, 0);
    return pen.getImageData(0, 0, innerWidth, innerHeight).data;
  }));

  // The faintest edge of a letter doesn't count.
  const changed = [];
  for (let at = 0; at < a.length; at += 4) {
    if (Math.abs(a[at + 1] - b[at + 1]) > 32) changed.push([at / 4 % innerWidth, Math.floor(at / 4 / innerWidth)]);
  }

  return changed;
}

function trespasses(pixels) {
  const name = document.getElementById("ink"), layer = name.closest(".toast, dialog, main");
  const isIn = (box, slack) => ([x, y]) =>
    box.left - slack < x + 0.5 && x + 0.5 < box.right + slack && box.top - slack < y + 0.5 && y + 0.5 < box.bottom + slack;

  let place = name;
  while (getComputedStyle(place).display === "inline") place = place.parentElement;
  const found = [];
  if (!pixels.every(isIn(place.getBoundingClientRect(), 1))) found.push("draws outside its place");
  if (layer.scrollWidth > layer.clientWidth) found.push("pushes things out of view");

  for (const element of layer.querySelectorAll(":not(svg *, #ink)")) {
    const isThing = element.matches("svg, button, input") && !element.contains(name);
    const boxes = isThing ? [element.getBoundingClientRect()] : [];
    for (const text of [...element.childNodes].filter((node) => node instanceof Text)) {
      for (const word of text.data.matchAll(/\S+/g)) {
        const range = new Range();
        range.setStart(text, word.index);
        range.setEnd(text, word.index + word[0].length);
        boxes.push(...range.getClientRects());
      }
    }

    if (boxes.some((box) => pixels.some(isIn(box, -1)))) {
      found.push(element.matches("svg") ? "draws over a picture" : "draws over words or a button");
    }
  }

  return [...new Set(found)];
}

// This leaves the panels that scroll as they are.
function setClipping(isOn) {
  for (let box = document.getElementById("ink"); box; box = box.parentElement) {
    if (getComputedStyle(box).overflow.includes("auto")) break;
    for (const [rule, off] of [["overflow", "visible"], ["clip-path", "none"], ["contain", "none"]]) {
      box.style.setProperty(rule, isOn ? "" : off);
    }
  }
}

// Lists what's wrong with the way that the name is drawn inside `selector`.
export async function faultsOf(tab, selector, name, isReal) {
  const shown = await tab.run(pickOut, selector, name);
  const drawn = await tab.screenshot(), faults = [];
  if (isReal) {
    await tab.run(setClipping, false);
    const cutOff = await tab.run(changedPixels, drawn, await tab.screenshot());
    await tab.run(setClipping, true);
    if (shown !== name || cutOff.length > 0) faults.push("isn't whole");
  }

  await tab.run(() => { document.getElementById("ink").style.visibility = "hidden"; });
  const ink = await tab.run(changedPixels, drawn, await tab.screenshot());
  if (ink.length === 0) faults.push("isn't drawn");
  faults.push(...await tab.run(trespasses, ink));
  await tab.run(() => putBack());
  return faults;
}

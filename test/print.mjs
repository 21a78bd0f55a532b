#!/usr/bin/env node
// Prints the built page, and reads back what's on the paper.
import assert from "node:assert/strict";
import { test } from "node:test";
import { withChromium } from "./support/chromium.mjs";
import { overlap, shapesIn } from "./support/pdf.mjs";

// These are style.css's colors for light mode, which a printout always has.
const white = "rgb(255, 255, 255)";
const calm = "rgb(215, 230, 231)";
const links = {
  fiber: "rgb(224, 54, 79)",
  microwave: "rgb(124, 77, 219)",
  trunk: "rgb(29, 116, 224)",
  vpn: "rgb(217, 122, 6)",
};

// The shapes that nothing white was painted over afterward.
function showing(pdf) {
  const shapes = shapesIn(pdf);
  const blanks = (shape, later) => later.paint === white && later.opacity === 1
    && later.sheet === shape.sheet && overlap(later.box, shape.box);
  return shapes.filter((shape, at) => !shapes.slice(at + 1).some((later) => blanks(shape, later)));
}

// A part of the page is known by its paint and its height, which is 74 for the week's peak, 71 for
// the tallest hour, 10 for a link's bar and 9 for a color in the legend.
const find = (shapes, paint, height) =>
  shapes.filter((it) => it.paint === paint && Math.round(it.box.height) === height);

// These are the seven services' sawtooths, which alone run right across the sheet.
const weekOutlines = (shapes) => shapes.filter((it) => it.paint === calm && it.box.width > 600);

// The page's own backdrop, which fills the sheet, is the browser's to leave out.
const inPanels = (shapes) => shapes.filter((it) => it.box.width < shapes[0].box.width - 10);

// Runs in the page, and returns the paint of each sawtooth and each background that it shows.
function paintsOnScreen() {
  document.documentElement.style.colorScheme = "light";
  return [...document.querySelectorAll("main *")].filter((it) => it.checkVisibility()).map((it) => {
    const style = getComputedStyle(it);
    if (it.matches("path.outline")) return style.fill;
    return style.backgroundImage.startsWith("repeating") ? "hatching" : style.backgroundColor;
  });
}

// Between them, these have every kind of chart, band and bar, and the sheets end in many places.
const views = [
  "/",
  "/?week=4&from=0&to=10080&hide=monitors",
  "/?week=5&from=0&to=10080&hours=9.10.14&hide=index.blood&plan=monitors-fiber-12",
  ...["intensive_care", "emergency", "surgery", "pharmacy", "laboratory", "imaging", "billing"].map(
    (service, at) => `/?week=${10 + at}&from=0&to=10080&service=${service}&hours=9.10.11.12.13`
      + `&hide=records.slides&plan=${at % 2 === 0 ? "index-microwave-20" : ""}`,
  ),
];

await withChromium(async (open) => {
  await test("the opening view prints its storm, its bars and its legend", async () => {
    const shapes = showing(await (await open("/")).print({ printBackground: false }));
    assert.equal(find(shapes, links.microwave, 74).length, 1, "the storm's peak");
    assert.ok(find(shapes, links.microwave, 71).length > 0, "the bar at 13:00");
    assert.equal(find(shapes, links.microwave, 10).length, 1, "Microwave's bar");
    for (const color of Object.values(links)) {
      assert.equal(find(shapes, color, 9).filter((it) => it.sheet === 0).length, 1, "the legend");
    }
  });

  await test("a whole week prints all seven days, and its hatching", async () => {
    const page = await open("/?week=4&from=0&to=10080&hide=monitors");
    const shapes = showing(await page.print({ printBackground: false }));
    assert.equal(weekOutlines(shapes).length, 7, "the week's chart");
    assert.equal(find(shapes, "hatching", 10).length, 1, "the hatched part of Microwave's bar");
  });

  for (const [at, address] of views.entries()) {
    await test(`${address} prints as it shows, with or without background graphics`, async () => {
      const page = await open(address, at % 3 === 2 ? "dark" : "light");
      const without = await page.print({ printBackground: false });
      const [shapes, unblanked] = [shapesIn(without), showing(without)];
      const onScreen = await page.evaluate(paintsOnScreen);
      for (const paint of [calm, "hatching", ...Object.values(links)]) {
        const printed = shapes.filter((it) => it.paint === paint);
        assert.equal(unblanked.filter((it) => it.paint === paint).length, printed.length, `${paint} is covered`);

        // A sawtooth's colored parts are the translucent ones, and may all be outside its span. A
        // shape that's split between two sheets counts twice.
        const solid = printed.filter((it) => it.opacity === 1);
        assert.equal(solid.length, onScreen.filter((it) => it === paint).length, `shapes in ${paint}`);
      }

      const withGraphics = await page.print({ printBackground: true });
      assert.deepEqual(inPanels(shapes), inPanels(shapesIn(withGraphics)));
    });
  }
});

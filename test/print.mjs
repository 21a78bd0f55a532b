#!/usr/bin/env node
// Prints the built page, and reads back what's on the paper.
import assert from "node:assert/strict";
import { test } from "node:test";
import { withChromium } from "./support/chromium.mjs";
import { overlap, shapesIn } from "./support/pdf.mjs";

// These are style.css's colors for light mode, which a printout always has.
const white = "rgb(255, 255, 255)";
const calm = "rgb(215, 230, 231)";
const links = {
  fiber: "rgb(224, 54, 79)",
  microwave: "rgb(124, 77, 219)",
  trunk: "rgb(29, 116, 224)",
  vpn: "rgb(217, 122, 6)",
};

// The shapes that nothing white was painted over afterward.
function showing(pdf) {
  const shapes = shapesIn(pdf);
  const blanks = (shape, later) => later.paint === white && later.opacity === 1
    && later.sheet === shape.sheet && overlap(later.box, shape.box);
  return shapes.filter((shape, at) => !shapes.slice(at + 1).some((later) => blanks(shape, later)));
}

// A part of the page is known by its paint and its height, which is 74 for the week's peak, 71 for
// the tallest hour, 10 for a link's bar and 9 for a color in the legend.
const find = (shapes, paint, height) =>
  shapes.filter((it) => it.paint === paint && Math.round(it.box.height) === height);

// These are the seven services' sawtooths, which alone run right across the sheet.
const weekOutlines = (shapes) => shapes.filter((it) => it.paint === calm && it.box.width > 600);

await withChromium(async (open) => {
  await test("the opening view prints its storm, its bars and its legend", async () => {
    const shapes = showing(await (await open("/")).print({ printBackground: false }));
    assert.equal(find(shapes, links.microwave, 74).length, 1, "the storm's peak");
    assert.ok(find(shapes, links.microwave, 71).length > 0, "the bar at 13:00");
    assert.equal(find(shapes, links.microwave, 10).length, 1, "Microwave's bar");
    for (const color of Object.values(links)) {
      assert.equal(find(shapes, color, 9).filter((it) => it.sheet === 0).length, 1, "the legend");
    }
  });

  await test("a whole week prints all seven days, and its hatching", async () => {
    const page = await open("/?week=4&from=0&to=10080&hide=monitors");
    const shapes = showing(await page.print({ printBackground: false }));
    assert.equal(weekOutlines(shapes).length, 7, "the week's chart");
    assert.equal(find(shapes, "hatching", 10).length, 1, "the hatched part of Microwave's bar");
  });
});

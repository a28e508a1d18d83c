#!/usr/bin/env node
// Looks at the built page's pixels in high-contrast mode, which a page test can't turn on.
import assert from "node:assert/strict";
import { withPage } from "./support/chromium.mjs";

// This runs in the page before its own script. A color is [red, green, blue].
function installEye() {
  let picture;
  window.see = async (base64) => {
    const bytes = Uint8Array.from(atob(base64), (it) => it.charCodeAt(0));
    const bitmap = await createImageBitmap(new Blob([bytes]));
    const context = new OffscreenCanvas(bitmap.width, bitmap.height).getContext("2d");
    context.drawImage(bitmap, 0, 0);
    picture = context.getImageData(0, 0, bitmap.width, bitmap.height);
  };

  // The element's pixels, row by row from the top.
  window.pixelsOf = (element) => {
    const box = element.getBoundingClientRect();
    const [left, top, width, height] = [box.x, box.y, box.width, box.height].map(Math.round);
    return Array.from({ length: height }, (_, y) =>
      Array.from({ length: width }, (_, x) => {
        const at = 4 * ((top + y) * picture.width + left + x);
        return [...picture.data.subarray(at, at + 3)];
      }),
    );
  };
}

const apart = (one, other) => Math.hypot(...one.map((part, at) => part - other[at]));
const middle = (items) => items[items.length >> 1];

function contrast(colors) {
  const linear = (part) => ((part / 255 + 0.055) / 1.055) ** 2.4;
  const lights = colors.map(([r, g, b]) => 0.2126 * linear(r) + 0.7152 * linear(g) + 0.0722 * linear(b));
  return (Math.max(...lights) + 0.05) / (Math.min(...lights) + 0.05);
}

// Of the sharp edges between one picture's pixels, the share that the other has too.
function edgesKept(rows, otherRows) {
  let edges = 0, kept = 0;
  for (let y = 1; y < rows.length; y++) {
    for (let x = 1; x < rows[y].length; x++) {
      for (const [fromX, fromY] of [[x - 1, y], [x, y - 1]]) {
        const step = (it) => apart(it[y][x], it[fromY][fromX]);
        if (step(rows) < 60) continue;
        edges++;
        if (step(otherRows) > 0.7 * step(rows)) kept++;
      }
    }
  }
  return kept / edges;
}

// Runs in the page: presses these, and waits for the charts to settle.
async function play(labels) {
  for (const label of labels) await click(label);

  // High contrast gives this button a border, which would shift the waveform beside it.
  (await until("the page", () => document.querySelector(".chronicle button"))).style.width = "120px";
  await until("the charts", () => document.querySelector(".planner:enabled .term"));
  await Promise.all(document.getAnimations().map((it) => it.finished.catch(() => {})));
}

const first = [];
const boom = ["Bury 400 eggs", "Skip"];
const overlap = ["Add a cycle in Orchard", "13 years in Orchard, cycle 2", ...boom];

await withPage(process.env.SITE, installEye, async ({ inNewGame, inPage, tell }) => {
  const desk = { width: 1400, height: 1400, deviceScaleFactor: 1, mobile: false };
  await tell("Emulation.setDeviceMetricsOverride", desk);

  async function look(theme, labels) {
    const features = [
      { name: "forced-colors", value: theme === "ordinary" ? "none" : "active" },
      { name: "prefers-color-scheme", value: theme === "light" ? "light" : "dark" },
      { name: "prefers-reduced-motion", value: "reduce" },
    ];
    await tell("Emulation.setEmulatedMedia", { features });
    await inNewGame(play, labels);
    await inPage((data) => see(data), (await tell("Page.captureScreenshot")).data);
  }

  const pixels = (selector) =>
    inPage((it) => [...document.querySelectorAll(it)].map(pixelsOf), selector);

  // Reads the Orchard's chart by the key alone: the share of each column that has each key's color.
  async function readOrchard() {
    const names = ["survivors", "birds", "boom", "overlap"];
    const key = (await pixels(".legend li > span:not(.wanted)")).map((it) => middle(middle(it)));
    for (const [at, color] of key.entries()) {
      assert.ok(key.slice(0, at).every((it) => apart(it, color) > 80), `${names[at]} has its own color`);
    }

    return (await pixels("#plan-orchard .column")).map((rows) => {
      const share = (color) => rows.filter((it) => apart(middle(it), color) < 20).length / rows.length;
      return Object.fromEntries(names.map((name, at) => [name, share(key[at])]));
    });
  }

  // Two pixels are about 3% of a column.
  function assertShows(column, tallest, counts, what) {
    for (const [name, share] of Object.entries(column)) {
      const isRight = Math.abs(share - (counts[name] ?? 0) / tallest) < 0.03;
      assert.ok(isRight, `${what} shows ${Math.round(share * tallest)} for ${name}`);
    }
  }

  for (const theme of ["dark", "light"]) {
    await look(theme, first);
    for (const [at, column] of (await readOrchard()).entries()) {
      const birds = [60, 150, 240, 150][at % 4];
      assertShows(column, 400, { birds, survivors: 400 - birds }, `${theme} ${1804 + at}`);
    }

    const stars = await pixels(".wanted svg");
    assert.equal(stars.length, 2);
    for (const star of stars) assert.ok(contrast(star.flat()) > 7, `${theme}: a star is plain`);

    const labels = (await pixels("#plan-orchard .years")).map((rows) => middle(rows[1]));
    const chosen = labels.pop();
    assert.ok(labels.every((it) => contrast([it, chosen]) > 7), `${theme}: 17 years is plainly chosen`);

    // In 1823 the wrens want their usual 150, and all of a glut of 100.
    await look(theme, boom);
    const fed = { birds: 150, boom: 100, survivors: 1178 };
    assertShows((await readOrchard())[2], 1428, fed, `${theme} 1823`);

    // In 1820 the wrens eat 60 of the 200 that are waiting, and of the 476 laid in 1816.
    await look(theme, overlap);
    const shared = { birds: 60, survivors: 433, overlap: 183 };
    assertShows((await readOrchard())[3], 676, shared, `${theme} 1820`);
  }

  // Whatever can be made out in an ordinary drawing can be made out in high contrast too.
  const drawings = [".picker", ".track > svg", ".plot-orchard"];
  for (const labels of [first, boom, overlap]) {
    await look("ordinary", labels);
    const ordinary = await Promise.all(drawings.map(pixels));
    for (const theme of ["dark", "light"]) {
      await look(theme, labels);
      for (const [kind, selector] of drawings.entries()) {
        for (const [at, rows] of (await pixels(selector)).entries()) {
          const kept = edgesKept(ordinary[kind][at], rows);
          assert.ok(kept > 0.9, `${theme}: ${selector} keeps ${Math.round(100 * kept)}% of its edges`);
        }
      }
    }
  }
});

#!/usr/bin/env node
// Flicks the built page in Chromium, and stops it with a tap. A page test's finger can't flick.
import assert from "node:assert/strict";
import { withPage } from "./support/chromium.mjs";

// This runs in the page before its own script, and notes what each finger finds as it lands.
function watchFingers() {
  window.isGliding = false;
  window.landings = [];
  addEventListener("scroll", () => (isGliding = true));
  addEventListener("scrollend", () => (isGliding = false));
  addEventListener("pointerdown", ({ target }) => landings.push({ isGliding, on: target.type }));
}

// Runs in the page: a slider that goes by is hard to hit, so this stretches one down the page.
async function stretchSlider() {
  await click("17 years in Orchard");
  const slider = document.querySelector("[type=range]");
  slider.style.height = "20000px";
  scrollTo(0, 2000);
  await new Promise((resolve) => addEventListener("scrollend", resolve));
}

function outcome() {
  return { ...landings.at(-1), button: document.querySelector("#bury").textContent };
}

await withPage(process.env.SITE, watchFingers, async ({ inNewGame, inPage, tell }) => {
  const phone = { width: 390, height: 800, deviceScaleFactor: 1, mobile: true };
  await tell("Emulation.setDeviceMetricsOverride", phone);
  await tell("Emulation.setTouchEmulationEnabled", { enabled: true });

  // The flick's speed comes from these times, and not from how fast the machine is.
  async function touch(heights) {
    let timestamp = Date.now() / 1000 - 0.01 * heights.length;
    const send = (type, touchPoints) =>
      tell("Input.dispatchTouchEvent", { type, touchPoints, timestamp: (timestamp += 0.01) });
    const sent = heights.map((y, at) => send(at === 0 ? "touchStart" : "touchMove", [{ x: 120, y }]));
    await Promise.all([...sent, send("touchEnd", [])]);
  }

  // On a busy machine, the glide may be over before the tap comes.
  for (let tries = 1; ; tries++) {
    await inNewGame(stretchSlider);
    await touch([700, 650, 600, 550, 500, 450, 400]);
    await inPage(() => until("the glide", () => scrollY > (isGliding ? 2400 : 2000)));
    await touch([400]);
    await inPage(() => until("the tap", () => landings.length === 2));
    const { isGliding, ...found } = await inPage(outcome);
    if (!isGliding && tries < 5) continue;

    assert.ok(isGliding, "the tap came while the page was gliding");
    assert.deepEqual(found, { on: "range", button: "Bury 400 eggs" });
    break;
  }
});

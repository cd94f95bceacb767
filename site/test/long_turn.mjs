#!/usr/bin/env node
// Reworks a turn of 200 flicks at full strength in the built page. A page test's worker answers at
// once, so only this sees a forecast that's slow, and is overtaken by the aim.
import assert from "node:assert/strict";
import { evaluate, send, textOf, waitForText, withPage } from "./support/page.mjs";

const flicks = Array.from({ length: 200 }, (_, i) =>
  i === 0
    ? { place: 100, angle: 90, strength: 20 }
    : { place: 50, angle: i % 2 ? 180 : 0, strength: 100 },
);

async function press(key) {
  for (const type of ["keyDown", "keyUp"]) await send("Input.dispatchKeyEvent", { type, key });
}

// Moves the slider a notch at each frame.
function slide(from, to) {
  return evaluate(`(async () => {
    const slider = document.getElementById("slider-Strength");
    for (let strength = ${from}; strength <= ${to}; strength++) {
      slider.value = strength;
      slider.dispatchEvent(new Event("input", { bubbles: true }));
      await new Promise(requestAnimationFrame);
    }
  })()`);
}

await withPage(async () => {
  await evaluate(`localStorage.setItem("unfinished", '${JSON.stringify({ first: flicks })}')`);
  await send("Page.reload");
  await waitForText("flicks", "cells, in 200 flicks");
  await waitForText("advice", "173° to go. Push the needle against a pin, and it will pivot there.");
  const area = await textOf("area");

  // Back at its own strength, the first flick would leave the turn as it is.
  await press("n");
  await slide(5, 20);
  await waitForText("next-area", `→ ${area}`);

  await slide(21, 30);
  await waitForText("next-turned", "→ 17° clockwise");
  const foreseen = await textOf("next-area");
  await press("f");
  await waitForText("turned", "17°");
  assert.equal(`→ ${await textOf("area")}`, foreseen);
  assert.equal(await textOf("flicks"), "cells, in 200 flicks");
});

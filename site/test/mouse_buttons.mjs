#!/usr/bin/env node
// Drags the needle of the built page with each mouse button. Only the main one may catch it
// or flick it, and only while it's held. A page test can drag with that button alone, and can't
// lose its release, so this drives Chromium itself.
import assert from "node:assert/strict";
import { setTimeout as sleep } from "node:timers/promises";
import { evaluate, send, textOf, waitForText, withPage } from "./support/page.mjs";

// The mouse is this many cells right of the middle of the paper, and `buttons` are those now held.
async function mouse(type, cells, button, buttons) {
  const box = await evaluate(`document.getElementById("paper").getBoundingClientRect().toJSON()`);
  const [x, y] = [box.x + (box.width * (250 + cells)) / 500, box.y + box.height / 2];
  await send("Input.dispatchMouseEvent", { type, x, y, button, buttons, clickCount: 1 });
}

// Presses on the middle of the needle, pulls this many cells to the right, and lets go.
async function drag(button, cells) {
  const held = { left: 1, right: 2, middle: 4 }[button];
  await mouse("mousePressed", 0, button, held);
  await mouse("mouseMoved", cells, button, held);
  await mouse("mouseReleased", cells, button, 0);
}

await withPage(async () => {
  for (const button of ["right", "middle"]) {
    await drag(button, 55);
    await sleep(300);
    assert.equal(await textOf("flicks"), "cells, in 0 flicks", `the ${button} button flicked it`);
  }

  // The browser's menu takes the release. A right click opens it in the middle of a pull, and on a
  // Mac, so does a press with Control, before the mouse has moved.
  for (const hasMoved of [true, false]) {
    await mouse("mousePressed", 0, "left", 1);
    if (hasMoved) {
      await mouse("mouseMoved", -85, "left", 1);
      await waitForText("next-area", "+313");
      await mouse("mousePressed", -85, "right", 3);
    }

    await mouse("mouseMoved", 200, "none", 0);
    await mouse("mousePressed", 200, "left", 1);
    await mouse("mouseReleased", 200, "left", 0);
    await sleep(300);
    assert.equal(await textOf("flicks"), "cells, in 0 flicks", "a click after the menu flicked it");
  }

  // The same gesture works with the main button, and the others have left no ink or grip behind.
  await drag("left", -85);
  await waitForText("area", "313");
  assert.equal(await textOf("flicks"), "cells, in 1 flick");

  // Once it rests, frames are held back, so that the next glide lasts as long as these presses take.
  await waitForText("advice", "180° to go. Pull along the needle to slide it. That stains almost nothing.");
  await evaluate(`void (window.requestAnimationFrame = () => 0)`);
  await evaluate(`document.querySelector("form").requestSubmit()`);
  await waitForText("flicks", "cells, in 2 flicks");
  for (const button of ["right", "middle", "left"]) {
    assert.match(await textOf("advice"), /^Gliding/, `it was caught before the ${button} button`);
    await drag(button, 55);
  }

  assert.equal(await evaluate(`document.querySelectorAll(".caught").length`), 1);
  assert.equal(await textOf("flicks"), "cells, in 2 flicks");
});

#!/usr/bin/env node
// The panorama, when the browser resets its graphics.
import assert from "node:assert/strict"
import { test } from "node:test"
import { inChromium, until } from "./support/chromium.mjs"
import { isAlike, measure, onGpu, openEnding, resetGraphics, save } from "./support/panorama.mjs"

test("after each reset, the panorama shows again and is saved whole", () => inChromium(async tab => {
  const whole = await openEnding(tab)
  for (let resets = 0; resets < 2; resets++) {
    await resetGraphics(tab)
    await until("the panorama to show again", async () => isAlike(await measure(tab), whole))
    assert.ok(isAlike((await save(tab)).picture, whole))
  }
}, onGpu))

#!/usr/bin/env node
// The panorama, when the browser resets its graphics.
import assert from "node:assert/strict"
import { test } from "node:test"
import { inChromium, outlastDoubleClick, until } from "./support/chromium.mjs"
import { comeBackTo, onEnding } from "./support/kept.mjs"
import { isAlike, measure, onGpu, resetGraphics, save } from "./support/panorama.mjs"

// Gives the panorama as it's first shown.
async function openEnding(tab) {
  await comeBackTo(tab, onEnding([16, 40, 100], { rival: { challenger: [16, 100] } }))
  await tab.expect(".verdict", ["You won by 0.76 m"])
  await outlastDoubleClick()
  const shown = await measure(tab)
  assert.deepEqual(shown.size, [6_870, 920])
  assert.ok(shown.cells.every((level, i) => i % 4 < 3 || level > 200), "the panorama is opaque")
  return shown
}

test("after a reset, the panorama shows again and is saved whole", () => inChromium(async tab => {
  const whole = await openEnding(tab)
  await resetGraphics(tab)
  await until("the panorama to show again", async () => isAlike(await measure(tab), whole))
  assert.ok(isAlike((await save(tab)).picture, whole))
}, onGpu))

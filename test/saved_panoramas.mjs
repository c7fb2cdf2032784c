#!/usr/bin/env node
// Whatever befalls the canvas, Save the panorama writes the whole picture, or says that it couldn't.
import assert from "node:assert/strict"
import { test } from "node:test"
import { inChromium } from "./support/chromium.mjs"
import { isAlike, onGpu, openEnding, resetGraphics, save } from "./support/panorama.mjs"

const mishaps = {
  "before the browser has restored the canvas": resetGraphics,
  "as the graphics are being reset": tab => { tab.browser.send("Browser.crashGpuProcess") },
  "after the canvas was wiped with no event": tab => tab.run(() => { panorama.width += 0 }),
}

const failures = {
  "gives no pen": () => { HTMLCanvasElement.prototype.getContext = () => null },
  "ignores what's painted": () => {
    for (const stroke of ["fill", "fillRect", "fillText", "stroke"]) CanvasRenderingContext2D.prototype[stroke] = () => {}
  },
  "can't make a PNG": () => { HTMLCanvasElement.prototype.toBlob = callback => callback(null) },
}

for (const [when, befall] of Object.entries(mishaps)) {
  test(`the whole panorama is saved ${when}`, () => inChromium(async tab => {
    const whole = await openEnding(tab)
    await befall(tab)
    assert.ok(isAlike((await save(tab)).picture, whole))
  }, onGpu))
}

for (const [what, fail] of Object.entries(failures)) {
  test(`nothing is saved if the browser ${what} after a reset`, () => inChromium(async tab => {
    await openEnding(tab)
    await tab.run(fail)
    await resetGraphics(tab)
    assert.equal((await save(tab)).message, "This browser couldn’t make the picture.")
  }, onGpu))
}

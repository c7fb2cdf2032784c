#!/usr/bin/env node
// A finger that stays down gives no click, and Chromium then has a way of its own to move the focus.
import { test } from "node:test"
import { inChromium } from "./support/chromium.mjs"
import { comeBackTo, rising } from "./support/kept.mjs"

test("a long press on a button leaves Space to the game", suite => inChromium(async tab => {
  for (const button of ["Start again", "Repeat", "Mute", "Pause and help"]) {
    await suite.test(button, async () => {
      await comeBackTo(tab, rising([16], 10, { rival: { best: [16, 76, 100] } }))
      await tab.holdFinger(await tab.find(button), 2_000)
      await tab.press(" ")
      await tab.expect(".distance, .dock button", ["4.03 m", "Open the parasol", "Repeat"])
    })
  }
}))

test("a press of any length on the title screen's picture only begins", suite => inChromium(async tab => {
  await comeBackTo(tab, rising([], 0))
  const place = await tab.find("Mute")
  for (const milliseconds of [50, 700, 2_000]) {
    await suite.test(`${milliseconds} ms`, async () => {
      await comeBackTo(tab, null)
      await tab.holdFinger(place, milliseconds)
      await tab.growTo(2)
      await tab.press(" ")
      await tab.expect(".dock button", ["Drifting…"])
      await tab.find("Mute")
    })
  }
}))

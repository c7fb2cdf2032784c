#!/usr/bin/env node
// A finger that stays down gives no click, and Chromium then has a way of its own to move the focus.
import { test } from "node:test"
import { inChromium } from "./support/chromium.mjs"
import { comeBackTo, rising } from "./support/kept.mjs"

test("a long press on a button leaves Space to the game", suite => inChromium(async tab => {
  for (const button of ["Start again", "Repeat", "Mute", "Pause and help"]) {
    await suite.test(button, async () => {
      await comeBackTo(tab, rising([16], 10, { rival: { best: [16, 76, 100] } }))
      await tab.holdFinger(await tab.find(button), 2_000)
      await tab.press(" ")
      await tab.expect(".distance, .dock button", ["4.03 m", "Open the parasol", "Repeat"])
    })
  }
}))

#!/usr/bin/env node
// However a page was left, and whatever has been kept since, Back gives what a reload would.
import assert from "node:assert/strict"
import { test } from "node:test"
import { inChromium } from "./support/chromium.mjs"
import { atDawn, comeBackTo, leaveAndStore, onEnding, rising } from "./support/kept.mjs"

const challenger = { rival: { challenger: [16, 100] } }

async function goOn(tab) {
  await comeBackTo(tab, rising([], 10))
  await tab.press(" ")
}

const titleScreens = {
  "on the title screen": tab => comeBackTo(tab, null),
  "on a challenge's title screen": tab => comeBackTo(tab, null, "/?meadow=8&rival=16-100"),
}

const journeys = {
  "just after Continue": goOn,
  "in the help": tab => goOn(tab).then(() => tab.press("p")),
  "with the focus on Start again": tab => comeBackTo(tab, atDawn([16])).then(() => tab.press("Tab")),
  "on the ending": tab => comeBackTo(tab, onEnding([16, 100], challenger)),
}

const savedSince = {
  "a night with Repeat": { "journey-8": rising([16], 5, { rival: { best: [16, 76, 100] }, is_repeating: true }) },
  "a dawn, a best and Mute": { "journey-8": atDawn([20], challenger), bests: { distances: [[8, 9_000]] }, muted: true },
  "an ending": { "journey-8": onEnding([20, 100], challenger) },
}

async function look(tab) {
  await tab.passTime(500)
  return tab.run(() => ({
    words: document.body.innerText,
    buttons: [...document.querySelectorAll("button")].map(each => [each.ariaLabel, each.ariaDisabled]),
    focus: document.activeElement.id || document.activeElement.tagName,
    panorama: document.querySelector("#panorama")?.toDataURL().length,
    saved: { ...localStorage },
  }))
}

test("Back gives what a reload would", suite => inChromium(async tab => {
  for (const [where, arrive] of Object.entries({ ...titleScreens, ...journeys })) {
    for (const [what, values] of Object.entries(savedSince)) {
      await suite.test(`left ${where}, with ${what} kept since`, async () => {
        await arrive(tab)
        const address = await tab.run(() => location.pathname + location.search)
        await leaveAndStore(tab, values)
        await tab.back()
        const restored = await look(tab)
        await leaveAndStore(tab, values)
        await tab.visit(address)
        assert.deepEqual(restored, await look(tab))
      })
    }
  }
}))

test("with none kept, a page keeps its journey as a reload would have", suite => inChromium(async tab => {
  for (const [where, arrive] of Object.entries(journeys)) {
    await suite.test(`left ${where}`, async () => {
      await arrive(tab)
      const journey = JSON.parse(await tab.run(() => localStorage["journey-8"]))
      await leaveAndStore(tab, { "journey-8": null })
      await tab.back()
      const restored = await look(tab)
      await comeBackTo(tab, journey)
      assert.deepEqual({ ...restored, saved: null }, { ...await look(tab), saved: null })
    })
  }
}))

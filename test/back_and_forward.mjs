#!/usr/bin/env node
// Back and Forward, where Chromium restores a page from its cache and doesn't load it again.
import { test } from "node:test"
import { inChromium, outlastDoubleClick } from "./support/chromium.mjs"

test("Back gives the journey that a later page went on with", () => inChromium(async tab => {
  await tab.visit("/?meadow=8")
  await tab.click("Begin")
  await tab.growTo(5)
  await tab.visit("/?meadow=8&again")
  await tab.click("Continue")
  await outlastDoubleClick()
  await tab.play(16, 76)
  for (const move of ["back", "reload", "forward"]) {
    await tab[move]()
    await tab.passTime(500)
    await tab.expect(".progress p, .lead, .dawn dd", ["Night 2 of 7", "8.37 m", "6.25 m ahead", "2", "9", "2", "11"])
  }
}))

test("a night that Back returns to waits for Continue", () => inChromium(async tab => {
  await tab.visit("/?meadow=8")
  await tab.click("Begin")
  await tab.growTo(10)
  await tab.visit("/elsewhere")
  await tab.back()
  await tab.passTime(2_000)
  await tab.expect(".water b, .dock button", ["10 drops", "90", "Continue", "Start again"])
  await tab.click("Continue")
  await outlastDoubleClick()
  await tab.play(16)
  await tab.expect(".distance", ["4.03 m"])
}))

test("Back doesn't return to an ending that has been tried again", () => inChromium(async tab => {
  await tab.visit("/?meadow=8")
  await tab.click("Begin")
  await tab.play(16, 100)
  await tab.click("See the journey")
  await tab.visit("/?meadow=8&again")
  await outlastDoubleClick()
  await tab.click("Try this meadow again")
  await tab.play(20)
  await tab.back()
  await tab.expect(".distance, header .rival, .lead", ["4.08 m", "Your best 4.03 m", "0.05 m ahead"])
}))

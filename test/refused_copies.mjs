#!/usr/bin/env node
// Copy a challenge, in a browser that refuses to copy, which a page test's never does.
import assert from "node:assert/strict"
import { test } from "node:test"
import { inChromium, outlastDoubleClick, sleep, until } from "./support/chromium.mjs"
import { comeBackTo, onEnding } from "./support/kept.mjs"

// Gives the messages that then show.
async function failToCopy(tab) {
  await comeBackTo(tab, onEnding([16, 100]))
  await outlastDoubleClick()
  await tab.run(() => {
    navigator.clipboard.writeText = () => Promise.reject(new DOMException("", "NotAllowedError"))
    document.execCommand = () => false
  })

  await tab.click("Copy a challenge")
  await until("a message", async () => (await tab.texts(".toast")).length > 0)
  return tab.texts(".toast")
}

const untilGone = tab => until("the message to go", async () => (await tab.texts(".toast")).length == 0)

test("the link shows until Done", () => inChromium(async tab => {
  const messages = await failToCopy(tab)
  assert.deepEqual(messages, [`This browser wouldn’t copy it. The link is ${tab.browser.site}/?meadow=8&rival=16-100Done×`])
  await sleep(30_000)
  await tab.expect(".toast", messages)
  await tab.click("Done")
  await untilGone(tab)
}))

test("the link isn't left for the next journey's ending", () => inChromium(async tab => {
  await failToCopy(tab)
  await tab.click("Try this meadow again")
  await tab.play(100)
  await tab.click("See the journey")
  await tab.expect("h1, .toast", ["0.00 m in 1 night"])
}))

test("the link goes when Back returns to the page, as it would in a reload", () => inChromium(async tab => {
  await failToCopy(tab)
  await tab.visit("/elsewhere")
  await tab.back()
  await untilGone(tab)
}))

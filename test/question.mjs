#!/usr/bin/env node
// A question on a phone that may be zoomed.
import assert from "node:assert/strict"
import { sleep, withPhones } from "./chromium.mjs"

const tag = stick => `[aria-label="Take ${stick}"] .label`

await withPhones(async open => {
  async function openCastle(width, height) {
    const phone = await open("/?roof=castle&nest=5", width, height)
    await phone.press("Dismantle the nest", "Ask before a spill")
    return phone
  }

  console.log("zoomed in on Fir, a second tap leaves the question waiting, and Take it answers it")
  const phone = await openCastle(390, 800)
  await phone.zoom(2)
  await phone.pan(5000, -5000)
  const spot = await phone.middle(tag("Fir"))
  await phone.tap(spot)
  await sleep(600)
  await phone.tap(spot)
  assert.equal(await phone.text(".words h2"), "10 sticks to go")
  assert.equal(await phone.text("dialog h2"), "Take Fir?")
  assert(await phone.isOnScreen("dialog h2"))
  await phone.tap(await phone.middle("dialog .danger"))
  assert.equal(await phone.text(".words h2"), "The nest spilled")
})

#!/usr/bin/env node
// A question on a phone that may be zoomed.
import assert from "node:assert/strict"
import { distance, draw, sleep, withPhones } from "./chromium.mjs"

const label = stick => `[aria-label="Take ${stick}"] .label`
const weight = stick => `[aria-label="Take ${stick}"] .tag > text:last-of-type`
const sticks = ["Alder", "Birch", "Cedar", "Dogwood", "Elm", "Fir", "Gorse", "Hazel", "Ivy", "Juniper"]
const answers = ["dialog button:first-child", "dialog button:last-child"]

// A browser hands a tap to a button that's up to 16 pixels from it.
const reachOfAFinger = 24

// All of the question can be read, and neither answer is at the spot that raised it.
async function expectWaiting(phone, title, spot) {
  const where = JSON.stringify({ title, window: [phone.width, phone.height], view: await phone.view(), spot })
  assert.equal(await phone.text("dialog h2"), title, `it isn't asked: ${where}`)
  for (const part of ["dialog h2", "dialog p", ...answers]) {
    assert(await phone.isOnScreen(part), `${part} is off the screen: ${where}`)
  }

  const isCut = await phone.run(() => [...document.querySelectorAll("dialog, dialog > p")]
    .some(part => part.scrollHeight > part.clientHeight + 1))
  assert(!isCut, `it has to be scrolled: ${where}`)
  for (const answer of answers) {
    const box = await phone.box(answer)
    assert(distance(spot, box) >= reachOfAFinger, `${answer} is under the finger: ${where}`)
    assert(box.height >= 43, `${answer} is too small to tap: ${where}`)
  }
}

await withPhones(async open => {
  async function openCastle(width, height) {
    const phone = await open("/?roof=castle&nest=5", width, height)
    await phone.press("Dismantle the nest", "Ask before a spill")
    await phone.pan(0, -5000)
    return phone
  }

  console.log("a second tap leaves the question waiting, and one on Take it answers it")
  for (const [width, height, zoom, scroll, stick, part] of [
    [390, 800, 2, 0, "Fir", label],
    [320, 454, 1, 0, "Gorse", weight],
    [667, 375, 1, 150, "Fir", weight],
  ]) {
    const phone = await openCastle(width, height)
    await phone.zoom(zoom)
    await phone.pan(5000, scroll)
    const spot = await phone.middle(part(stick))
    await phone.tap(spot)
    await sleep(600)
    await phone.tap(spot)
    assert.equal(await phone.text(".words h2"), "10 sticks to go")
    await expectWaiting(phone, `Take ${stick}?`, spot)
    await phone.tap(await phone.middle("dialog .danger"))
    assert.equal(await phone.text(".words h2"), "The nest spilled")
  }

  console.log("in any window, at any zoom and scroll, a question is in view and clear of the finger")
  const roamer = await openCastle(320, 320)
  await roamer.press("Plan Alder")
  const sides = [320, 320, 340, 375, 412, 440, 480, 667, 800, 915, 1280, 1900]
  for (let trial = 0; trial < 40; trial++) {
    await roamer.resize(sides[draw(0, sides.length)], sides[draw(0, sides.length - 2)])
    await roamer.zoom([1, 2, draw(101, 200) / 100][trial % 3])
    const stick = sticks[draw(0, sticks.length)]
    const [target, title] = trial % 5 === 4
      ? [`nav button:nth-child(${draw(1, 9)})`, "Leave this nest?"]
      : [label(stick), `Take ${stick}?`]

    // The target is brought to a spot of the screen, or as near to it as the page allows.
    await roamer.pan(0, -5000)
    const from = await roamer.middle(target)
    await roamer.pan(from.x - draw(5, roamer.width - 5), from.y - draw(5, roamer.height - 5))
    const [spot, view] = [await roamer.middle(target), await roamer.view()]
    await roamer.tap(spot)
    await expectWaiting(roamer, title, spot)
    assert.deepEqual(await roamer.view(), view, "the view jumped")

    // That still holds if the player then looks around, or turns the phone.
    await roamer.zoom(draw(100, 201) / 100)
    await roamer.pan(draw(-300, 300), draw(-300, 300))
    if (trial % 2 === 0) await roamer.resize(roamer.height, roamer.width)
    await expectWaiting(roamer, title, spot)
    await roamer.escape()
    assert.equal(await roamer.text(".words h2"), "10 sticks to go")
  }
})

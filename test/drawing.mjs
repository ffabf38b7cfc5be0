#!/usr/bin/env node
// Fingers on the drawing, on a phone that may be zoomed.
import assert from "node:assert/strict"
import { withPhones } from "./chromium.mjs"

const drawing = phone => phone.run(() => document.querySelector(".sketchpad").ariaDescription)

await withPhones(async open => {
  console.log("when the drawing fills the screen, a swipe on it pans and a pinch zooms out")
  const phone = await open("/?roof=mill&nest=0", 667, 331)
  await phone.press("Draw Birch", "Draw Alder")
  await phone.zoom(1.6)
  const middle = await phone.middle(".sketchpad")
  await phone.pan(middle.x - phone.width / 2, middle.y - phone.height / 2)
  const paper = await phone.box(".sketchpad")
  assert(paper.x < 0 && paper.y < 0 && paper.width > phone.width && paper.height > phone.height)

  const before = await phone.view()
  await phone.slide([{ x: 120, y: 120 }, { x: 170, y: 170 }])
  const after = await phone.view()
  assert(after.x < before.x && after.y < before.y, "the swipe didn't pan")
  await phone.slide([{ x: 80, y: 120 }, { x: 250, y: 120 }], [{ x: 620, y: 120 }, { x: 450, y: 120 }])
  assert.equal((await phone.view()).zoom, 1)
  assert.equal(await drawing(phone), "Birch rests on Alder")
})

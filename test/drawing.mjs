#!/usr/bin/env node
// Fingers on the drawing, on a phone that may be zoomed.
import assert from "node:assert/strict"
import { distance, draw, withPhones } from "./chromium.mjs"

const drawing = phone => phone.run(() => document.querySelector(".sketchpad").ariaDescription)
const save = phone => phone.run(() => localStorage.round)
const token = stick => `[aria-label="Draw ${stick}"]`
const sticks = ["Alder", "Birch", "Cedar", "Dogwood", "Elm"]

// Brings the drawing to the middle of the screen.
async function lookAtPaper(phone, zoom) {
  await phone.zoom(zoom)
  const middle = await phone.middle(".sketchpad")
  await phone.pan(middle.x - phone.width / 2, middle.y - phone.height / 2)
}

// A spot on the paper and on the screen, which is on no stick but may be beside one or on a line.
async function blankSpot(phone) {
  const paper = await phone.box(".sketchpad")
  const taken = await Promise.all(sticks.map(stick => phone.box(token(stick))))
  for (;;) {
    const spot = { x: draw(2, phone.width - 2), y: draw(2, phone.height - 2) }
    if (distance(spot, paper) === 0 && taken.every(box => distance(spot, box) > 2)) return spot
  }
}

await withPhones(async open => {
  console.log("when the drawing fills the screen, a swipe on it pans and a pinch zooms out")
  const phone = await open("/?roof=mill&nest=0", 667, 331)
  await phone.press("Draw Birch", "Draw Alder")
  await lookAtPaper(phone, 1.6)
  const paper = await phone.box(".sketchpad")
  assert(paper.x < 0 && paper.y < 0 && paper.width > phone.width && paper.height > phone.height)

  const before = await phone.view()
  await phone.slide([{ x: 120, y: 120 }, { x: 170, y: 170 }])
  const after = await phone.view()
  assert(after.x < before.x && after.y < before.y, "the swipe didn't pan")
  await phone.slide([{ x: 80, y: 120 }, { x: 250, y: 120 }], [{ x: 620, y: 120 }, { x: 450, y: 120 }])
  assert.equal((await phone.view()).zoom, 1)
  assert.equal(await drawing(phone), "Birch rests on Alder")

  console.log("from anywhere off a stick, a swipe scrolls and a pinch zooms, and the round stays")
  await phone.press("Lift Alder", "Draw Cedar", "Draw Alder", "Draw Elm")
  const kept = await save(phone)
  for (let trial = 0; trial < 18; trial++) {
    await phone.resize(...[[390, 800], [667, 331], [320, 454]][trial % 3])
    await lookAtPaper(phone, [1, 1.1, 1.6, 2][trial % 4])
    const [from, view] = [await blankSpot(phone), await phone.view()]
    const where = JSON.stringify({ window: [phone.width, phone.height], view, from })
    await phone.slide([from, { x: from.x, y: from.y + (from.y < 100 ? 60 : -60) }])
    assert.notEqual((await phone.view()).y, view.y, `a swipe didn't scroll: ${where}`)

    // The second finger lands on one stick and ends on another, as if to draw.
    await lookAtPaper(phone, 1)
    const [first, on, onto] = [await blankSpot(phone), await phone.middle(token("Dogwood")), await phone.middle(token("Birch"))]
    const apart = { x: onto.x + (first.x < onto.x ? -600 : 600), y: first.y }
    await phone.slide([first, apart], [on, onto])
    assert((await phone.view()).zoom > 1, `a pinch didn't zoom: ${where}`)
    assert.equal(await save(phone), kept, `the round changed: ${where}`)
    assert.equal(await phone.text(".token[aria-pressed=true]"), "E 11", `the chosen stick was dropped: ${where}`)
  }

  console.log("a pinch zooms and draws nothing even if its first finger lands on a stick")
  await phone.resize(390, 800)
  for (const y of [350, 700]) {
    await lookAtPaper(phone, 1)
    const [on, onto] = [await phone.middle(token("Elm")), await phone.middle(token("Dogwood"))]
    await phone.slide([on, onto], [{ x: 300, y }, { x: 380, y: y < 400 ? 100 : 790 }])
    assert.equal(await save(phone), kept)
    assert((await phone.view()).zoom > 1)
  }

  console.log("a drag from a stick draws without scrolling, whichever way it goes")
  for (const zoom of [1, 1.3]) {
    for (const [upper, lower] of [["Dogwood", "Birch"], ["Birch", "Dogwood"], ["Birch", "Cedar"]]) {
      await lookAtPaper(phone, zoom)
      const view = await phone.view()
      await phone.slide([await phone.middle(token(upper)), await phone.middle(token(lower))])
      assert((await drawing(phone)).includes(`${upper} rests on ${lower}`))
      assert.deepEqual(await phone.view(), view)
      await phone.press("Undo")
    }
  }
})

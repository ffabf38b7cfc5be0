#!/usr/bin/env node
// No message covers a question, whichever came first. A page test can't raise one behind a dialog.
import assert from "node:assert/strict"
import { withPhones } from "./chromium.mjs"

function refuseToSave() { Storage.prototype.setItem = () => { throw new DOMException("", "QuotaExceededError") } }
function refuseToCopy() { navigator.clipboard.writeText = () => Promise.reject(new DOMException("", "NotAllowedError")) }

// Those that `last` stay until they're dismissed.
const messages = [
  { words: "never rest in a circle", steps: ["Draw Birch", "Draw Alder"] },
  { words: "The link to this nest is", steps: ["Share this nest"], fault: refuseToCopy, lasts: true },
  { words: "couldn't be saved", steps: ["Plan Cedar"], fault: refuseToSave, lasts: true },
]

const questions = [
  { width: 320, height: 320, opener: "Take Birch", answer: "Not yet" },
  { width: 390, height: 800, opener: "Take Birch", answer: "Take it" },
  { width: 375, height: 667, opener: "Forge", answer: "Stay" },
]

// The text of whatever is drawn over the question. Only a popover can be.
function covers() {
  const question = document.querySelector("dialog").getBoundingClientRect()
  return [...document.querySelectorAll(":popover-open")].filter(popover => {
    const box = popover.getBoundingClientRect()
    return Math.min(box.right, question.right) > Math.max(box.left, question.left)
      && Math.min(box.bottom, question.bottom) > Math.max(box.top, question.top)
  }).map(popover => popover.textContent)
}

await withPhones(async open => {
  for (const { words, steps, fault, lasts } of messages) {
    for (const { width, height, opener, answer } of questions) {
      for (const comesFirst of [true, false]) {
        console.log(`"${words}" ${comesFirst ? "before" : "after"} ${opener}, at ${width} by ${height}`)
        const phone = await open("/", width, height)
        await phone.press("Lift Birch", "Alder on Birch", "Dismantle the nest", "Ask before a spill")
        if (fault) await phone.run(fault)
        await phone.press(...comesFirst ? [...steps, opener] : [opener, ...steps])
        await phone.until(words => document.body.textContent.includes(words), words)
        assert.deepEqual(await phone.run(covers), [])
        await phone.press(answer)
        assert.equal(await phone.text("dialog"), undefined)
        if (lasts) await phone.until(words => document.body.innerText.includes(words), words)
        await phone.close()
      }
    }
  }
})

#!/usr/bin/env node
// Plays while the sound is starting, on a slow connection.
import assert from "node:assert/strict"
import { setTimeout as sleep } from "node:timers/promises"
import { withPage } from "./support/browser.mjs"
import { click, download, shows, slide } from "./support/takes.mjs"

const isStarting = shows("The sound is starting")

// The offer of Undo may be hiding this.
const isOn = () => document.querySelector("header").textContent.includes("Play a few keys")

// A busy computer is late with a script's keys, so the notes are compared with when those came.
function timeKeys() {
  window.times = []
  addEventListener("keydown", (event) => times.push(event.timeStamp / 1000), { capture: true })
}

async function pressInTurn(page, keys, gap = 250) {
  const presses = []
  for (const key of keys) {
    presses.push(page.press(key))
    await sleep(gap)
  }
  await Promise.all(presses)
}

// When each note on the saved loop begins, in seconds from the first.
async function savedNotes(page) {
  const file = await download(page, "Save loop", "tape-loop.wav")
  const levels = Array.from({ length: file.length / 2 }, (_, i) => Math.abs(file.readInt16LE(2 * i)))
  const loud = levels.flatMap((level, i) => (level > 2500 ? [i] : []))
  const gaps = loud.map((at, i) => (at - loud.at(i - 1) + levels.length) % levels.length)
  const first = loud[gaps.indexOf(Math.max(...new Set(gaps)))]
  return loud.filter((_, i) => gaps[i] > 800)
    .map((at) => ((at - first + levels.length) % levels.length) / 32_000)
    .sort((a, b) => a - b)
}

async function clearTape(page) {
  await page.eventually("the page opens", () => !!document.querySelector(".marks path"))
  for (const fader of ["Wobble", "Feedback"]) await slide(page, fader, 0)
  for (const button of ["Skank", "Riff"]) await click(page, button)
  await sleep(500)
  await click(page, "Fresh tape")
}

await withPage(process.env.SITE, timeKeys, async (page) => {
  await clearTape(page)
  page.network.delay = 1000
  await page.click(5, 300)
  await sleep(200)
  assert(await page.run(isStarting), "The page doesn't say that the sound is starting.")
  await pressInTurn(page, "asdf")
  await page.eventually("the sound comes on", isOn)
  assert(!(await page.run(isStarting)), "The page still says that the sound is starting.")

  const [notes, times] = [await savedNotes(page), await page.run(() => times)]
  assert.equal(notes.length, 4, `The notes are at ${notes}.`)
  for (const [i, note] of notes.entries()) assert(Math.abs(note - (times[i] - times[0])) <= 0.1)
})

await withPage(process.env.SITE, timeKeys, async (page) => {
  await page.eventually("the page opens", () => !!document.querySelector(".marks path"))
  page.network.delay = 500
  await pressInTurn(page, "xvx")
  await page.eventually("the sound comes on", isOn)
  await sleep(500)
  assert.equal(await page.run(() => document.querySelector("#lap").innerText), "3.60 s")
})

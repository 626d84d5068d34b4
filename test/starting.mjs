#!/usr/bin/env node
// Plays while the sound is starting, on a slow connection or one that has dropped.
import assert from "node:assert/strict"
import { setTimeout as sleep } from "node:timers/promises"
import { withPage } from "./support/browser.mjs"
import { click, download, shows, slide } from "./support/controls.mjs"

const isStarting = shows("The sound is starting")

// The offer of Undo may be hiding this.
const isOn = () => document.querySelector("header").textContent.includes("Play a few keys")

// A busy computer is late with a script's keys, so the notes are compared with when those came.
// `times` has each key that came while the page didn't say that the sound was on.
function watchStart() {
  window.times = []
  addEventListener("keydown", (event) => {
    const isOn = document.querySelector("header").textContent.includes("Play a few keys")
    if (event.isTrusted && !isOn) times.push(event.timeStamp / 1000)
  }, { capture: true })

  const { resume } = AudioContext.prototype
  AudioContext.prototype.resume = async function () {
    window.audio = this
    if (window.isSlowToWake) await new Promise((wake) => setTimeout(wake, 1500))
    return resume.call(this)
  }
}

async function pressInTurn(page, keys, gap = 250) {
  const presses = []
  for (const key of keys) {
    presses.push(page.press(key))
    await sleep(gap)
  }
  await Promise.all(presses)
}

// How loud each sample of the saved loop is.
async function savedLevels(page) {
  const file = await download(page, "Save loop", "tape-loop.wav")
  return Array.from({ length: file.length / 2 }, (_, i) => Math.abs(file.readInt16LE(2 * i)))
}

// When each note on the saved loop begins, in seconds from the first.
async function savedNotes(page) {
  const levels = await savedLevels(page)
  const loud = levels.flatMap((level, i) => (level > 2500 ? [i] : []))
  const gaps = loud.map((at, i) => (at - loud.at(i - 1) + levels.length) % levels.length)
  const first = loud[gaps.indexOf(Math.max(...new Set(gaps)))]
  return loud.filter((_, i) => gaps[i] > 800)
    .map((at) => ((at - first + levels.length) % levels.length) / 32_000)
    .sort((a, b) => a - b)
}

async function expectNotesOnTime(page, count) {
  await click(page, "Record")
  const [notes, times] = [await savedNotes(page), await page.run(() => times)]
  const report = `The keys came at ${times}, and the notes are at ${notes}.`
  assert(0 < times.length && times.length <= notes.length && notes.length <= count, report)
  for (const [i, time] of times.entries()) {
    assert(Math.abs(notes[i] - time + times[0]) <= 0.1, report)
  }
  console.log(`ok: ${times.length} of ${count} notes came before the sound, each at its own time`)
  return notes.length
}

async function clearTape(page) {
  await page.eventually("the page opens", () => !!document.querySelector(".marks path"))
  for (const fader of ["Wobble", "Feedback"]) await slide(page, fader, 0)
  for (const button of ["Skank", "Riff"]) await click(page, button)
  await sleep(500)
  await click(page, "Fresh tape")
}

await withPage(process.env.SITE, watchStart, async (page) => {
  await clearTape(page)
  page.network.delay = 1000
  await page.clickAt(5, 300)
  await sleep(200)
  assert(await page.run(isStarting), "The page doesn't say that the sound is starting.")
  await pressInTurn(page, "asdf")
  await page.eventually("the sound comes on", isOn)
  assert(!(await page.run(isStarting)), "The page still says that the sound is starting.")

  assert.equal(await expectNotesOnTime(page, 4), 4)
})

await withPage(process.env.SITE, watchStart, async (page) => {
  await page.eventually("the page opens", () => !!document.querySelector(".marks path"))
  page.network.delay = 500
  await pressInTurn(page, "xvx")
  await page.eventually("the sound comes on", isOn)
  await sleep(500)
  assert.equal(await page.run(() => document.querySelector("#lap").innerText), "3.60 s")
})

// The notes go on through every stage of the start, wherever that falls among them.
for (const [delay, slowness] of [[0, 1], [700, 1], [300, 3]]) {
  await withPage(process.env.SITE, watchStart, async (page) => {
    await clearTape(page)
    page.network.delay = delay
    await page.slowDown(slowness)
    await pressInTurn(page, "asdfghjk")
    await page.slowDown(1)
    await page.eventually("the sound comes on", isOn)
    await expectNotesOnTime(page, 8)
  })
}

// A phone may put the sound to sleep, and take a while to wake it.
await withPage(process.env.SITE, watchStart, async (page) => {
  await clearTape(page)
  await page.clickAt(5, 300)
  await page.eventually("the sound comes on", isOn)
  await page.run(() => audio.suspend().then(() => (window.isSlowToWake = true)))
  await page.eventually("it's asleep", `() => !(${isOn})()`)
  await pressInTurn(page, "asdf")
  await page.eventually("it wakes", isOn)
  await expectNotesOnTime(page, 4)
})

// A take counts none of the time that the sound took to start.
await withPage(process.env.SITE, watchStart, async (page) => {
  const timer = () => document.querySelector("[role=timer]")?.innerText
  await page.eventually("the page opens", () => !!document.querySelector(".marks path"))

  // The download takes 2 s, or for as much longer as a busy computer needs for these steps.
  let finishDownload
  page.network.held = new Promise((resolve) => (finishDownload = resolve))
  page.network.delay = 2000
  await page.press("7")
  await page.eventually("the sound is starting", isStarting)
  await page.eventually("the take waits for it", shows("The take is waiting for the sound"))
  assert.equal((await savedLevels(page)).length, 153_600)
  await sleep(1000)
  assert.equal(await page.run(timer), "0:00.0")
  finishDownload()

  const reading = await page.run(`async () => {
    while (!(${isOn})()) await new Promise(requestAnimationFrame)
    const start = audio.currentTime
    while (audio.currentTime < start + 1) await new Promise(requestAnimationFrame)
    return (${timer})()
  }`)
  assert("0:00.5" < reading && reading < "0:01.5", `After a second, the take reads ${reading}.`)
  assert(await page.run(shows("A take is running.")), "The page doesn't say that it's running.")
})

// The tape can still be edited and saved if the sound's script never comes.
await withPage(process.env.SITE, watchStart, async (page) => {
  const turn = () => document.querySelector(".reel > g").getAttribute("transform")
  await page.eventually("the page opens", () => !!document.querySelector(".marks path"))
  page.network.isDown = true
  await page.press("a")
  await page.eventually("it says that there's no sound",
    shows("This browser won't make sound, so the tape runs in silence."))
  assert(await page.run(() => document.querySelector("[aria-label=Take]").disabled))
  await page.eventually("the tape still turns", `() => (${turn})() !== "${await page.run(turn)}"`)

  await page.press("x")
  await page.eventually("X cuts it", () => document.querySelector("#lap").innerText === "3.60 s")
  const levels = await savedLevels(page)
  assert(levels.length === 115_200 && levels.some((level) => level > 0))
  await page.press("v")
  await page.eventually("V mends it", () => document.querySelector("#lap").innerText === "4.80 s")
})

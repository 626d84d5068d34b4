#!/usr/bin/env node
// Listens to what the built page sends to the speakers, which a page test can't do.
import { setTimeout as sleep } from "node:timers/promises"
import { withPage } from "./support/browser.mjs"
import { click, slide } from "./support/controls.mjs"

// Gives the page a `peaks()`, which is the loudest that each speaker has been in the last quarter
// second. One analyser would average the two, which could hide one that's silent or too loud.
function meterSpeakers() {
  const connect = AudioNode.prototype.connect
  AudioNode.prototype.connect = function (destination) {
    const samples = new Float32Array(8192)
    const splitter = connect.call(this, new ChannelSplitterNode(this.context))
    const analysers = [0, 1].map((channel) =>
      connect.call(splitter, new AnalyserNode(this.context, { fftSize: samples.length }), channel))
    window.audio = this.context
    window.peaks = () => analysers.map((analyser) => {
      analyser.getFloatTimeDomainData(samples)
      return Math.max(...samples.map(Math.abs))
    })
    return connect.call(this, destination)
  }
}

await withPage(process.env.SITE, meterSpeakers, async (page) => {
  const { eventually } = page
  await eventually("the tape has marks", () => document.querySelector(".marks path") !== null)

  // A script's click doesn't turn the sound on, so this cut is made before the audio thread starts.
  const isCut = () => document.querySelector("#lap").innerText === "3.60 s"
  await click(page, "Cut")
  await eventually("a cut in silence shortens the lap", isCut)
  await page.press("f")
  await eventually("echoes outlast the note", () =>
    audio.currentTime > 2 && peaks().every((peak) => peak > 0.02))

  await eventually("that cut outlasts the sound coming on", isCut)
  await page.press("v")
  await eventually("its offcut is spliced back", () =>
    document.querySelector("#lap").innerText === "4.80 s")

  await page.press("x")
  await eventually("a cut shortens the lap", isCut)
  for (const key of "cv") await page.press(key)
  await eventually("flipped tape is spliced in", () =>
    document.querySelector("#deck .flipped").getAttribute("d"))

  // These wait for the heads to lift, which the audio thread has to do by itself.
  await page.press("x")
  await eventually("it's cut again", isCut)
  await click(page, "Fresh tape")
  await eventually("fresh tape comes with Undo", () =>
    document.querySelector("#lap").innerText === "4.80 s" && !!document.querySelector(".toast"))
  await click(page, "Undo")
  await eventually("Undo brings the cut loop back", isCut)

  await page.hold("a")
  await slide(page, "Feedback", 130)
  await eventually("feedback is reined in", () =>
    document.querySelector("#limiter.reined") !== null)
  for (let count = 0; count < 10; count++) {
    await sleep(200)
    const loudest = await page.run(() => Math.max(...peaks()))
    if (!(loudest <= 0.5)) throw new Error(`The speakers got a peak of ${loudest}.`)
  }

  await eventually("the key is still down", () => document.querySelector(".key.down") !== null)
  await page.run(() => window.dispatchEvent(new Event("blur")))
  await eventually("leaving the window lifts it", () =>
    document.querySelector(".key.down") === null)

  for (const key of "123") await page.press(key)
  await eventually("muting the heads silences both speakers", () =>
    peaks().every((peak) => peak === 0))
})

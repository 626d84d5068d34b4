#!/usr/bin/env node
// Compares a saved take with what the built page sent to the speakers, sample for sample.
import assert from "node:assert/strict"
import { setTimeout as sleep } from "node:timers/promises"
import { withPage } from "./support/browser.mjs"
import { click, shows, slide } from "./support/controls.mjs"
import { frameBytes, heard, save, tapSpeakers, unfaded } from "./support/takes.mjs"

const length = () => document.querySelector("[role=timer]")?.innerText
const asksFirst = () => !window.dispatchEvent(new Event("beforeunload", { cancelable: true }))

await withPage(process.env.SITE, tapSpeakers, async (page) => {
  const { eventually } = page
  const playFor = async (seconds) => eventually(`${seconds} s go by`,
    `() => audio.currentTime > ${seconds + await page.run(() => audio.currentTime)}`)

  await eventually("the page opens", shows("Turn the sound on"))
  await page.press("7")
  await eventually("7 turns the sound on and starts a take", `() => (${length})() > "0:01"`)

  await eventually("leaving asks first", asksFirst)
  await slide(page, "Speed", 200)
  for (const key of "288xcvz") await page.press(key).then(() => playFor(0.2))
  await click(page, "Fresh tape")
  await eventually("Undo is offered", shows("Tape discarded"))
  for (const name of ["Undo", "Save loop"]) await click(page, name)

  await page.setHidden(true)
  await eventually("the tab is hidden", () => document.hidden)
  await playFor(3)
  await page.setHidden(false)

  await page.run(() => audio.suspend())
  await eventually("the take waits while the sound is asleep", shows("The take is waiting"))
  await page.press("7")
  await eventually("7 wakes the sound and ends the take", shows("Not saved"))

  await page.press("7")
  const first = await save(page, 1)
  await page.press("7")
  await eventually("a second take is kept", shows("Take 2"))
  const second = await save(page, 2)
  await eventually("leaving no longer asks", `() => !(${asksFirst})()`)

  const speakers = await heard(page)
  assert(first.length > 7 * 32_000 * frameBytes && first.some((byte) => byte > 0))
  const start = speakers.indexOf(unfaded(first)) - 160 * frameBytes
  assert(start >= 0, "Take 1 isn't what was heard.")
  assert(speakers.subarray(0, start).every((byte) => byte === 0), "Take 1 began late.")
  assert(speakers.includes(unfaded(second)), "Take 2 isn't what was heard.")

  await slide(page, "Volume", 100)
  await click(page, "Listen to take 2")
  await eventually("take 2 plays", shows("Stop"))
  await eventually("it ends by itself", `() => !(${shows("Stop")})()`)
  await playFor(0.2)
  assert((await heard(page)).includes(second, speakers.length), "Listen didn't play take 2.")
})

for (const missing of ["AudioContext", "AudioWorkletNode"]) {
  await withPage(process.env.SITE, `() => delete window.${missing}`, (page) =>
    page.eventually(`Take is disabled with no ${missing}`, () =>
      document.querySelector("[aria-label=Take]")?.disabled))
}

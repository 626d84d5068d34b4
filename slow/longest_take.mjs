#!/usr/bin/env node
// Leaves a loud take running to its limit, and saves it during another. That takes six minutes:
//
//     stet build && SITE=site/tmp/site slow/longest_take.mjs
import assert from "node:assert/strict"
import { setTimeout as sleep } from "node:timers/promises"
import { withPage } from "../test/support/browser.mjs"
import { shows, slide } from "../test/support/controls.mjs"
import { frameBytes, heard, save, tapSpeakers, unfaded } from "../test/support/takes.mjs"

// A long pause on the audio thread would be a gap in the room. It depends on the computer, so it's
// printed for comparison with the pauses that there are anyway.
async function timed(page, what, work) {
  const [from, start] = [await page.run(() => blocks.length), Date.now()]
  const result = await work()
  const pauses = await page.run(`() =>
    blocks.slice(${from}).map((it) => it.pause).sort((a, b) => b - a).slice(0, 3)`)
  console.log(`${what}: ${Date.now() - start} ms, and the longest pauses were ${pauses} ms`)
  return result
}

await withPage(process.env.SITE, tapSpeakers, async (page) => {
  await page.eventually("the page opens", shows("Turn the sound on"))
  await slide(page, "Feedback", 130)
  await slide(page, "Volume", 100)
  await page.press("q")
  await sleep(2000)
  await timed(page, "no take", () => sleep(15_000))
  await timed(page, "the take", async () => {
    await page.press("7")
    await sleep(280_000)
    await page.eventually("it ends by itself", shows("Not saved"))
  })
  await page.eventually("the page says why", shows("Five minutes is the limit"))

  await page.press("7")
  const first = await timed(page, "saving", () => save(page, 1))
  await page.press("7")
  await page.eventually("the second take is kept", shows("Take 2"))
  const second = await save(page, 2)

  assert.equal(first.length, 9_600_000 * frameBytes)
  for (let at = 0; at < first.length; at += 2) assert(Math.abs(first.readInt16LE(at)) <= 16_384)
  const speakers = await heard(page)
  for (const take of [first, second]) assert(speakers.includes(unfaded(take)), "A take has a gap.")
}, 600_000)

#!/usr/bin/env node
// Taps every button while another finger holds each kind of thing, and counts the presses.
import assert from "node:assert/strict"
import { setTimeout as sleep } from "node:timers/promises"
import { withPage } from "./support/browser.mjs"

// The presses go no further, so the page stays as it is.
function countPresses() {
  window.presses = []
  window.buttons = () => [...document.querySelectorAll("button")]
  window.middleOf = (element) => {
    const { x, y, width, height } = element.getBoundingClientRect()
    return { x: x + width / 2, y: y + height / 2 }
  }
  window.addEventListener("click", (event) => {
    const button = event.target.closest("button")
    if (button) presses.push(buttons().indexOf(button))
    event.stopImmediatePropagation()
  }, { capture: true })
}

// What the first finger is on, and what shows that it still has its hold.
const holds = [
  [".reel .hub", ".reel.held"],
  ["#keys", ".key.down"],
  ["#rider-two .tag", "#rider-two.held"],
  ["#rider-first .grip", "#rider-first.held"],
  ["[aria-label=Wobble]", "main"],
  ["h1", "main"],
]

await withPage(process.env.SITE, countPresses, async (page) => {
  await page.useTouchScreen(1180, 820)
  await page.eventually("the page opens", () => !!document.querySelector(".marks path"))
  await page.press("q")
  await page.eventually("the sound is on", () =>
    document.body.innerText.includes("Play a few keys"))
  const middleOf = (selector) => page.run(`() => middleOf(document.querySelector("${selector}"))`)
  const buttons = await page.run(() =>
    buttons().map((button) => ({ ...middleOf(button), isEnabled: !button.disabled })))
  const enabled = buttons.flatMap((button, index) => (button.isEnabled ? [index] : []))
  assert(enabled.length >= 20 && enabled.length < buttons.length)

  async function tapAll() {
    for (const button of buttons) {
      for (const change of ["Start", "End"]) await page.touch(change, 2, button)
    }
  }

  async function expectPresses(expected, what) {
    await page.eventually(what, `() => presses.length >= ${expected.length}`)
    await sleep(400)
    assert.deepEqual(await page.run(() => presses.splice(0)), expected, what)
  }

  await tapAll()
  await expectPresses(enabled, "each button that's tapped alone is pressed once")

  for (const [part, sign] of holds) {
    const place = await middleOf(part)
    await page.touch("Start", 1, place)
    await tapAll()
    assert(await page.run(`() => !!document.querySelector("${sign}")`), `${part} was let go.`)
    await page.touch("End", 1, place)
    await expectPresses(enabled, `each is pressed once while a finger is on ${part}`)
  }

  // Two fingers land and lift in each order, with the second on a key or on another button.
  const [one, other] = enabled.slice(-2)
  for (const second of [await middleOf("#keys"), buttons[other]]) {
    const places = { 1: buttons[one], 2: second }
    for (const order of [[1, 2, 1, 2], [1, 2, 2, 1], [2, 1, 1, 2], [2, 1, 2, 1]]) {
      for (const [step, finger] of order.entries()) {
        await page.touch(step < 2 ? "Start" : "End", finger, places[finger])
      }
      const expected = order.slice(2).map((finger) => buttons.indexOf(places[finger]))
      await expectPresses(expected.filter((index) => index >= 0), `taps count as ${order}`)
    }
  }
})

#!/usr/bin/env node
// Tries every shortcut on other keyboards than the US one, which is all that a page test has.
import assert from "node:assert/strict"
import { setTimeout as sleep } from "node:timers/promises"
import { withPage } from "./support/browser.mjs"
import { click, shows } from "./support/controls.mjs"

// What each keyboard types at these places of a US one, without Shift and with it.
const places = "zxcvb1238907"
const layouts = {
  US: ["zxcvb1238907", "ZXCVB!@#*()&"],
  Dvorak: [";qjkx1238907", ":QJKX!@#*()&"],
  French: ['wxcvb&é"_çàè', "WXCVB1238907"],
  Russian: ["ячсми1238907", 'ЯЧСМИ!"№*()?'],
}

const advises = (words) => `() => document.querySelector(".groove").innerText.includes("${words}")`
const isSwitched = (label, isOn) => `() => [...document.querySelectorAll("[aria-pressed=${isOn}]")]
  .some((button) => (button.ariaLabel ?? button.innerText) === "${label}")`

const hasFlippedTape = (isSo) =>
  `() => !!document.querySelector("#deck .flipped").getAttribute("d") === ${isSo}`

const switches = {
  1: "Listen to head 1",
  2: "Listen to head 2",
  3: "Listen to head 3",
  8: "Motor",
  9: "Record",
  0: "Riff",
}
const steps = [
  ["z", hasFlippedTape(true)],
  ["x", advises("just as it was cut")],
  ["c", advises("flipped")],
  ["v", advises("Cut takes out")],
  ["x", advises("just as it was cut")],
  ["b", advises("Cut takes out")],
  ...Object.entries(switches).flatMap(([place, label]) =>
    [false, true].map((isOn) => [place, isSwitched(label, isOn)])),
  ["7", isSwitched("Take", true)],
  ["7", isSwitched("Take", false)],
]

await withPage(process.env.SITE, () => {}, async (page) => {
  await page.eventually("the page opens", advises("Cut takes out"))
  for (const [layout, [plain, shifted]] of Object.entries(layouts)) {
    for (const [typed, modifiers] of [[plain, 0], [shifted, 8]]) {
      await click(page, "Fresh tape")
      await page.eventually("no tape is flipped", hasFlippedTape(false))
      for (const [place, outcome] of steps) {
        const key = typed[places.indexOf(place)]
        await page.press(place, { key, modifiers })
        await page.eventually(`the ${layout} keyboard's ${key} works as ${place}`, outcome)
      }

      await page.run(() => document.querySelector("[aria-label^=Discard]")?.click())
    }
  }

  await click(page, "Fresh tape")
  await page.eventually("Undo is offered", shows("Tape discarded"))
  for (const [layout, key, code] of [["Dvorak", "z", "Slash"], ["Turkish F", "x", "Backslash"]]) {
    await page.press(key, { code })
    await sleep(300)
    for (const isAsItWas of [hasFlippedTape(false), shows("4.80 s"), shows("Tape discarded")]) {
      assert(await page.run(isAsItWas), `The ${layout} keyboard's ${key} edited the tape.`)
    }
  }

  await page.press("1", { code: "Numpad1" })
  await page.eventually("the number pad works too", isSwitched(switches[1], false))

  await page.press("PageUp", { code: "Numpad9" })
  await sleep(300)
  assert(await page.run(isSwitched("Record", true)), "The pad's 9 worked with Num Lock off.")
  await page.press("9", { code: "Numpad9" })
  await page.eventually("its 9 works with Num Lock on", isSwitched("Record", false))
})

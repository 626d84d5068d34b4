#!/usr/bin/env node
// Counts how often the offer of Undo shows its key, since a page test can't read a style.
import { withPage } from "./support/browser.mjs"

function findButtons() {
  window.freshTape = () => document.querySelector(".tools button")
  window.undo = () => document.querySelector(".toast button")
}

function showsKeyOnce() {
  if (!undo()) return false
  const shown = undo().closest(".toast").innerText + getComputedStyle(undo(), "::after").content
  return shown.match(/F8/g)?.length === 1
}

await withPage(process.env.SITE, findButtons, async (page) => {
  const pressEnter = () => page.press("Enter", { code: "Enter", text: "\r" })
  const waysToPress = {
    async pointer() {
      const { x, y } = await page.run(() => freshTape().getBoundingClientRect().toJSON())
      await page.clickAt(x + 10, y + 10)
    },
    key: () => page.run(() => freshTape().focus()).then(pressEnter),
  }

  await page.eventually("the page opens", () => !!freshTape())
  for (const [way, pressFreshTape] of Object.entries(waysToPress)) {
    await pressFreshTape()
    await page.eventually(`Fresh tape by ${way} shows F8 once`, showsKeyOnce)
    await page.press("F8", { code: "F8" })
    await page.eventually("F8 goes to Undo", () => document.activeElement === undo())
    await page.eventually("it's still shown once", showsKeyOnce)
    await pressEnter()
    await page.eventually("Enter takes up the offer", () => !undo())
  }
})

#!/usr/bin/env node
// Looks for focus rings on the heads and blades, since a page test can't read a style.
import { withPage } from "./support/browser.mjs"

function findRings() {
  window.riders = () => [...document.querySelectorAll("#deck [role=slider]")]
  window.hasRing = (rider) => getComputedStyle(rider).outlineStyle !== "none"
}

const isFocused = (index, isRinged) => `() =>
  document.activeElement === riders()[${index}] && hasRing(riders()[${index}]) === ${isRinged}`

// Presses `share` of the way across a head or a blade.
async function pressRider(page, index, share) {
  const { x, y, width, height } = await page.run(`() =>
    riders()[${index}].querySelector(".tag, .grip").getBoundingClientRect().toJSON()`)
  await page.clickAt(x + width * share, y + height / 2)
}

await withPage(process.env.SITE, findRings, async (page) => {
  await page.eventually("the page opens", () => riders().length === 5)
  await pressRider(page, 0, 1.3)
  await page.eventually("a press beside a blade leaves no ring", isFocused(0, false))

  const pressTab = (modifiers) =>
    page.press("Tab", { code: "Tab", windowsVirtualKeyCode: 9, modifiers })
  for (let index = 0; index < 5; index++) {
    for (const share of [0.5, 1.3]) {
      await pressRider(page, index, share)
      await page.press("a")
      await page.eventually("a note after a press brings no ring", isFocused(index, false))
      for (const modifiers of [0, 8]) await pressTab(modifiers)
      await page.eventually("Tab brings one", isFocused(index, true))
      await pressRider(page, index, share)
      await page.eventually("a press takes it away", isFocused(index, false))
    }
  }
})

#!/usr/bin/env node
// Looks for focus rings on the heads and blades, since a page test can't read a style.
import { withPage } from "./support/browser.mjs"

function findRings() {
  window.riders = () => [...document.querySelectorAll("#deck [role=slider]")]
  window.hasRing = (rider) => getComputedStyle(rider).outlineStyle !== "none"
}

const isFocused = (index, isRinged) => `() =>
  document.activeElement === riders()[${index}] && hasRing(riders()[${index}]) === ${isRinged}`

// Presses `share` of the way across a head or a blade.
async function pressRider(page, index, share) {
  const { x, y, width, height } = await page.run(`() =>
    riders()[${index}].querySelector(".tag, .grip").getBoundingClientRect().toJSON()`)
  await page.click(x + width * share, y + height / 2)
}

await withPage(process.env.SITE, findRings, async (page) => {
  await page.eventually("the page opens", () => riders().length === 5)
  await pressRider(page, 0, 1.3)
  await page.eventually("a press beside head 1 leaves no ring", isFocused(0, false))
})

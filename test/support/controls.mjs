// Ways for a script to work the page's buttons and faders by name, and to read the page.
import assert from "node:assert/strict"
import { existsSync, readFileSync } from "node:fs"
import { join } from "node:path"
import { setTimeout as sleep } from "node:timers/promises"

// This is a script's click, which doesn't turn the sound on. `page.clickAt` is a mouse's.
export const click = (page, name) => page.run(`() => [...document.querySelectorAll("button")]
  .find((it) => (it.ariaLabel ?? it.innerText) === "${name}").click()`)

export const slide = (page, name, percent) => page.run(`() => {
  const fader = document.querySelector("[aria-label=${name}]")
  fader.value = ${percent}
  fader.dispatchEvent(new Event("input", { bubbles: true }))
}`)

export const shows = (words) => `() => document.body.innerText.includes("${words}")`

// Presses a button, and gives the samples of the file that it saves.
export async function download(page, button, name) {
  await click(page, button)
  const path = join(page.profile, name)
  for (let tries = 0; tries < 1200 && !existsSync(path); tries++) await sleep(50)
  const file = readFileSync(path)
  assert.equal(file.readUInt32LE(40), file.length - 44)
  return file.subarray(44)
}

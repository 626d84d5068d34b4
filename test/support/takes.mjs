// Ways for a script to make takes, and to compare them with what the speakers got.
import assert from "node:assert/strict"
import { existsSync, readFileSync } from "node:fs"
import { join } from "node:path"
import { setTimeout as sleep } from "node:timers/promises"

export const frameBytes = 4

// Runs in the page, and gathers what the speakers get in `blocks`.
export function tapSpeakers() {
  const { addModule } = Worklet.prototype
  const { connect } = AudioNode.prototype
  window.blocks = []
  Worklet.prototype.addModule = async function (...rest) {
    await addModule.call(this, "/tap.js")
    return addModule.apply(this, rest)
  }
  AudioNode.prototype.connect = function (destination) {
    // A busy page is slow to connect its sound, and a take mustn't begin meanwhile.
    for (const until = Date.now() + 100; Date.now() < until; );

    const tap = new AudioWorkletNode(this.context, "tap", { numberOfOutputs: 0 })
    tap.port.onmessage = ({ data }) => blocks.push(data)
    window.audio = this.context
    connect.call(this, tap)
    return connect.call(this, destination)
  }
}

export const click = (page, name) => page.run(`() => [...document.querySelectorAll("button")]
  .find((it) => (it.ariaLabel ?? it.innerText) === "${name}").click()`)

export const slide = (page, name, percent) => page.run(`() => {
  const fader = document.querySelector("[aria-label=${name}]")
  fader.value = ${percent}
  fader.dispatchEvent(new Event("input", { bubbles: true }))
}`)

export const shows = (words) => `() => document.body.innerText.includes("${words}")`

// All that the speakers have got so far, as a WAV file would hold it.
export async function heard(page) {
  const parts = []
  for (let from = 0, count = await page.run(() => blocks.length); from < count; from += 2000) {
    parts.push(Buffer.from(await page.run(`async () => {
      const samples = blocks.slice(${from}, ${from + 2000}).map((it) => it.samples)
      return new Uint8Array(await new Blob(samples).arrayBuffer()).toBase64()
    }`), "base64"))
  }
  return Buffer.concat(parts)
}

// Presses a button, and gives the samples of the file that it saves.
export async function download(page, button, name) {
  await click(page, button)
  const path = join(page.profile, name)
  for (let tries = 0; tries < 1200 && !existsSync(path); tries++) await sleep(50)
  const file = readFileSync(path)
  assert.equal(file.readUInt32LE(40), file.length - 44)
  return file.subarray(44)
}

export const save = (page, number) => download(page, `Save take ${number}`, `take-${number}.wav`)

export const unfaded = (take) => take.subarray(160 * frameBytes, -64_000 * frameBytes)

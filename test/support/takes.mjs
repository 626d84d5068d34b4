// Ways for a script to make takes, and to compare them with what the speakers got.
import { download } from "./controls.mjs"

export const frameBytes = 4

// Runs in the page, and gathers what the speakers get in `blocks`.
export function tapSpeakers() {
  const { addModule } = Worklet.prototype
  const { connect } = AudioNode.prototype
  window.blocks = []
  Worklet.prototype.addModule = async function (...rest) {
    await addModule.call(this, "/tap.js")
    return addModule.apply(this, rest)
  }
  AudioNode.prototype.connect = function (destination) {
    // A busy page is slow to connect its sound, and a take mustn't begin meanwhile.
    for (const until = Date.now() + 100; Date.now() < until; );

    const tap = new AudioWorkletNode(this.context, "tap", { numberOfOutputs: 0 })
    tap.port.onmessage = ({ data }) => blocks.push(data)
    window.audio = this.context
    connect.call(this, tap)
    return connect.call(this, destination)
  }
}

// All that the speakers have got so far, as a WAV file would hold it.
export async function heard(page) {
  const parts = []
  for (let from = 0, count = await page.run(() => blocks.length); from < count; from += 2000) {
    parts.push(Buffer.from(await page.run(`async () => {
      const samples = blocks.slice(${from}, ${from + 2000}).map((it) => it.samples)
      return new Uint8Array(await new Blob(samples).arrayBuffer()).toBase64()
    }`), "base64"))
  }
  return Buffer.concat(parts)
}

export const save = (page, number) => download(page, `Save take ${number}`, `take-${number}.wav`)

export const unfaded = (take) => take.subarray(160 * frameBytes, -64_000 * frameBytes)

#!/usr/bin/env node
// Listens to what the built page sends to the speakers, which a page test can't do.
import { setTimeout as sleep } from "node:timers/promises"
import { withPage } from "./support/browser.mjs"

// Gives the page a `peak()`, which is the loudest that it has been in the last quarter second.
function tapSpeakers() {
  const connect = AudioNode.prototype.connect
  AudioNode.prototype.connect = function (destination) {
    const analyser = connect.call(this, new AnalyserNode(this.context, { fftSize: 8192 }))
    const samples = new Float32Array(analyser.fftSize)
    window.audio = this.context
    window.peak = () => {
      analyser.getFloatTimeDomainData(samples)
      return Math.max(...samples.map(Math.abs))
    }
    return connect.call(this, destination)
  }
}

await withPage(process.env.SITE, tapSpeakers, async (page) => {
  async function eventually(what, condition) {
    for (let tries = 0; tries < 600; tries++) {
      if (await page.run(condition)) return console.log(`ok: ${what}`)
      await sleep(50)
    }
    throw new Error(`It never happened that ${what}.`)
  }

  await eventually("the tape has marks", () => document.querySelector(".marks path") !== null)
  await page.press("f")
  await eventually("echoes outlast the note", () => audio.currentTime > 2 && peak() > 0.02)
})

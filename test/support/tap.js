// Runs on the audio thread, and sends the page every sample that the speakers get. `pause` is the
// time since the last block, in milliseconds.
registerProcessor("tap", class extends AudioWorkletProcessor {
  last = Date.now()

  process([[left, right]]) {
    const pause = Date.now() - this.last
    this.last += pause
    if (!left) return true
    const samples = Int16Array.from({ length: 2 * left.length }, (_, i) =>
      (i % 2 ? right : left)[i >> 1] * 32768)
    this.port.postMessage({ samples, pause })
    return true
  }
})

// This runs in the page, before the page's own script. It hands the page an audio context that
// renders into memory, and ties the page's clock to that context's, so a recording comes out the
// same however busy the machine is.
{
  const frameSeconds = 0.016
  const realTimeout = setTimeout.bind(window)
  const settle = () => new Promise(resolve => realTimeout(resolve))

  const timers = new Map()
  let now = 0
  let lastTimer = 0
  performance.now = () => now
  window.setTimeout = (run, delay = 0) => {
    timers.set(++lastTimer, { run, due: now + delay })
    return lastTimer
  }
  window.requestAnimationFrame = run => setTimeout(() => run(now), 1)
  window.clearTimeout = window.cancelAnimationFrame = id => timers.delete(id)

  const runTimers = async () => {
    for (const [id, { run, due }] of [...timers]) {
      if (due <= now && timers.delete(id)) run()
    }
    await settle()
  }

  const find = (selector, text = "") => {
    const found = [...document.querySelectorAll(selector)].find(it => it.textContent.includes(text))
    if (!found) throw new Error(`the page has no ${selector} that says "${text}"`)
    return found
  }

  // The browser works at every tone that's connected to the speakers, whether or not it's heard.
  const outputs = new Map()
  const { connect, disconnect } = AudioNode.prototype
  AudioNode.prototype.connect = function (output) {
    outputs.set(this, output)
    return connect.call(this, output)
  }
  AudioNode.prototype.disconnect = function () {
    outputs.delete(this)
    disconnect.call(this)
  }
  const isConnected = node =>
    node instanceof AudioDestinationNode || (node && isConnected(outputs.get(node)))
  const tones = () => [...outputs.keys()].filter(node => node instanceof OscillatorNode)

  // Takes the steps, and gives each side's samples as base64, and how much work they were.
  window.record = async (seconds, sampleRate, steps) => {
    // The page takes the tune out of its address once it has opened it.
    do await runTimers()
    while (location.hash || !document.querySelector(".picture"))

    const context = new OfflineAudioContext(2, Math.ceil(seconds * sampleRate), sampleRate)
    const resume = context.resume.bind(context)
    context.resume = async () => {}
    window.AudioContext = function () { return context }

    const ready = context.suspend(0)
    const rendering = context.startRendering()
    await ready
    let mostConnected = 0
    await steps({
      async click(selector, text) {
        find(selector, text).dispatchEvent(new PointerEvent("click", { bubbles: true }))
        await runTimers()
      },
      async press(key) {
        find("main").dispatchEvent(new KeyboardEvent("keydown", { key, bubbles: true }))
        await runTimers()
      },
      // No timer runs after this unless the steps wait, so it's the worst that a hidden tab can do.
      async hide() {
        Object.defineProperties(document, {
          hidden: { value: true },
          visibilityState: { value: "hidden" },
        })
        document.dispatchEvent(new Event("visibilitychange", { bubbles: true }))
        await settle()
      },
      async setTempo(tempo) {
        const slider = find("[aria-label=Tempo]")
        slider.value = tempo
        slider.dispatchEvent(new InputEvent("input", { bubbles: true }))
        await runTimers()
      },
      // Makes every tone many times too loud. This has to come before the first is played.
      overdrive() {
        window.PeriodicWave = function (_, { imag }) {
          const loud = Float32Array.from(imag, strength => strength * 20)
          return context.createPeriodicWave(loud.map(() => 0), loud, { disableNormalization: true })
        }
      },
      async wait(time) {
        const end = context.currentTime + time
        while (context.currentTime < end) {
          await Promise.all([context.suspend(context.currentTime + frameSeconds), resume()])
          now = context.currentTime * 1000
          await runTimers()
          mostConnected = Math.max(mostConnected, tones().filter(isConnected).length)
        }
      },
    })

    await resume()
    const sound = await rendering
    const sides = [0, 1].map(side => new Uint8Array(sound.getChannelData(side).buffer).toBase64())
    return { sides, work: { made: tones().length, mostConnected } }
  }
}

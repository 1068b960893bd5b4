// Measures a recording. It knows nothing of how the page makes its sound.

export const sampleRate = 48000

// Full scale is 1.
export class Sound {
  constructor(left, right) {
    this.left = left
    this.right = right
  }

  between(fromSeconds, toSeconds) {
    const cut = side => side.subarray(fromSeconds * sampleRate, toSeconds * sampleRate)
    return new Sound(cut(this.left), cut(this.right))
  }

  get peak() {
    const peakOf = side => side.reduce((peak, sample) => Math.max(peak, Math.abs(sample)), 0)
    return Math.max(peakOf(this.left), peakOf(this.right))
  }

  // The mean power of both sides.
  get decibels() {
    const powerOf = side => side.reduce((sum, sample) => sum + sample ** 2, 0) / side.length
    return 10 * Math.log10((powerOf(this.left) + powerOf(this.right)) / 2)
  }

  // The amplitude of one frequency, on the left and on the right.
  sides(hertz) {
    return [this.left, this.right].map(side => {
      let [real, imaginary] = [0, 0]
      side.forEach((sample, index) => {
        const tapered = sample * Math.sin((Math.PI * index) / side.length) ** 2
        const angle = (2 * Math.PI * hertz * index) / sampleRate
        real += tapered * Math.cos(angle)
        imaginary += tapered * Math.sin(angle)
      })
      return (4 * Math.hypot(real, imaginary)) / side.length
    })
  }

  strength(hertz) {
    return Math.hypot(...this.sides(hertz))
  }

  // The strongest frequency in hertz, of all the quarter tones on a piano.
  get pitch() {
    const tones = Array.from({ length: 176 }, (_, index) => 27.5 * 2 ** (index / 24))
    const strengths = tones.map(hertz => this.strength(hertz))
    return Math.round(tones[strengths.indexOf(Math.max(...strengths))])
  }

  // The times at which a frequency suddenly grows louder, to a hundredth of a second. It takes
  // eight hundredths to tell middle C from the D above it.
  strikes(hertz) {
    const strengths = Array.from({ length: (this.left.length / sampleRate) * 100 - 8 }, (_, at) =>
      this.between(at / 100, (at + 8) / 100).strength(hertz),
    )
    const isRising = at => strengths[at] > 0.08 && strengths[at] > 2 * strengths[at - 4]
    return strengths.flatMap((_, at) => (isRising(at) && !isRising(at - 1) ? [(at + 4) / 100] : []))
  }
}

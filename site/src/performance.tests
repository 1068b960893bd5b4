import ./music/echo
import ./music/samples { Phrasing }
import ./music/score
import ./sheet { Tempo }

// A phrase, a rest, and the phrase again a fifth higher and twice as slow.
const tune = score.read("R/4 C/8 E D R G/4 B A")
const slower = echo.find(tune.notes, :c, 3)[0]

// Each tone's pitch, delay and length. At this tempo, a quarter note lasts a second.
fn heard(performance: Performance, position: F64 = 0.0) -> List<(Int, F64, F64)> {
  performance.tones(position, 60).map(tone => (Int(tone.pitch), tone.delay_seconds, tone.seconds))
}

test "the whole tune keeps its rests, and can begin partway through" {
  expect heard(whole(tune))[..4] == [(60, 1.0, 0.5), (64, 1.5, 0.5), (62, 2.0, 0.5), (67, 3.0, 1.0)]
  expect heard(whole(tune), position: 384.0) == [(71, 0.0, 1.0), (69, 1.0, 1.0)]
}

test "both ends begin together, and each keeps its own speed" {
  both = together(tune.notes, slower)
  expect heard(both) == [
    (60, 0.0, 0.5), (64, 0.5, 0.5), (62, 1.0, 0.5), (67, 0.0, 1.0), (71, 1.0, 1.0), (69, 2.0, 1.0),
  ]
  expect both.tones(0.0, 60)[2..4].map(tone => tone.voice) == [:call, :answer]
  expect both.length() == 288
  expect both.playheads(10.0) == [106.0, 298.0]
  expect both.playheads(144.0) == [432.0]
}

test "played in turn, the echo waits for its phrase and a breath" {
  both = in_turn(tune.notes, slower)
  expect heard(both)[2..4] == [(62, 1.0, 0.5), (67, 2.5, 1.0)]
  expect both.playheads(200.0) == []
  expect both.playheads(250.0) == [298.0]
  expect both.length() == 528
}

// Compares the pitches that sound with those that are lit, on both sides of every sixteenth.
fn check_going_on(performance: Performance, notes: [Note], from: Int, tempo: Int) {
  tones = performance.tones(F64(from), tempo)
  for tone in tones { expect tone.delay_seconds >= 0.0 and tone.seconds > 0.0 }
  for sixteenth in from..performance.length() + quarter_note by 24 {
    for position in [F64(sixteenth) + 0.01, F64(sixteenth) + 23.99] {
      seconds = (position - F64(from)) / 96.0 * 60.0 / F64(tempo)
      sounding = tones.filter(tone => 0.0 <= seconds - tone.delay_seconds < tone.seconds)
      lit = performance.playheads(position).flat_map(tick => {
        notes.filter(note => F64(note.start) <= tick < F64(note.end()))
      })

      expect sounding.map(tone => tone.pitch) == lit.map(note => note.pitch)
    }
  }
}

test "wherever playing goes on from, what sounds is just what's lit" (
  phrasing: Phrasing,
  tempo: Tempo,
  sixteenths: u8,
) {
  notes = samples.tune_of(phrasing)
  var performances: List<Performance> = [whole(Score { notes, end: notes.last()?.end() else 0 })]
  if echo.find(notes, :c, 3).last() is some(found) {
    performances += [
      together(notes, found),
      in_turn(notes, found),
      passage(found.second_end(notes)),
    ]
  }

  for performance in performances {
    check_going_on(performance, notes, Int(sixteenths) * 24 % (performance.length() + 24), tempo)
  }
}

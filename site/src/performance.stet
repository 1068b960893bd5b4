// What to play and when, with no sound or clock in it. A position is in ticks from the beginning.
import ./music/echo { Echo }
import ./music/note { Note, Pitch, quarter_note }
import ./music/score { Score }

// The two ends of an arch have voices of their own, so that the ear can tell them apart.
pub type Voice = solo | call | answer

pub data Tone { pitch: Pitch, voice: Voice, delay_seconds: F64, seconds: F64 }

// The stretch of the tune between two ticks, which enters at the position `entry`.
data Strand { notes: List<Note>, from: Int, to: Int, voice: Voice, entry: Int = 0 }

fn Strand.length(self) -> Int { @to - @from }

fn strand(notes: [Note], voice: Voice) -> Strand {
  Strand { notes, from: notes[0].start, to: notes[notes.size - 1].end(), voice }
}

pub type Subject = tune | arch(Echo) | passage
pub type Performance { pub readonly subject: Subject, strands: List<Strand> }

pub fn whole(score: Score) -> Performance {
  Performance {
    subject: :tune,
    strands: [Strand { notes: score.notes, from: 0, to: score.end, voice: :solo }],
  }
}

pub fn together(notes: [Note], echo: Echo) -> Performance {
  strands: List<Strand> = [
    strand(echo.first_end(notes), :call),
    strand(echo.second_end(notes), :answer),
  ]
  Performance { subject: :arch(echo), strands }
}

// One end and then the other, with a breath between them.
pub fn in_turn(notes: [Note], echo: Echo) -> Performance {
  var both = together(notes, echo)
  both.strands[1].entry = both.strands[0].length() + quarter_note
  both
}

pub fn passage(notes: [Note]) -> Performance {
  Performance { subject: :passage, strands: [strand(notes, :solo)] }
}

pub fn Performance.length(self) -> Int {
  @strands.map(strand => strand.entry + strand.length()).max() else 0
}

pub fn ticks_per_second(tempo: Int) -> F64 { F64(tempo * quarter_note) / 60.0 }

// The notes that haven't ended at `position`, timed from then. One that has begun is struck at
// once, and lasts for what's left of it.
pub fn Performance.tones(self, position: F64, tempo: Int) -> List<Tone> {
  rate = ticks_per_second(tempo)
  var tones = List<Tone>()
  for strand in @strands {
    for note in strand.notes {
      start = max(F64(strand.entry + note.start - strand.from), position)
      end = F64(strand.entry + note.end() - strand.from)
      if end <= position { continue }
      tones.push(Tone {
        pitch: note.pitch,
        voice: strand.voice,
        delay_seconds: (start - position) / rate,
        seconds: (end - start) / rate,
      })
    }
  }

  tones
}

// The ticks of the tune that are being heard at `position`.
pub fn Performance.playheads(self, position: F64) -> List<F64> {
  @strands.filter_map(strand => {
    elapsed = position - F64(strand.entry)
    if 0.0 <= elapsed < F64(strand.length()) { F64(strand.from) + elapsed } else { none }
  })
}

// Reads a typed tune. A word that can't be read is reported and skipped, so that the rest of the
// tune can still be drawn while someone is in the middle of typing.
import ./note { Length, Note, Pitch, Tick, quarter_note }
import ./word { Mistake, Word }

// Every note is compared with every other whenever the tune changes, which has to stay quick.
pub const most_notes = 400

// A word, and where it was typed. Lines count from 1, and `column` is in bytes from 0.
pub data Token { text: Text, line: Size, column: Size }
pub data Problem { token: Token, mistake: Mistake }

// `names` has each note's name as it was spelled, and `bar_lines` has the time of each "|". `marks`
// has the index of each note that starts a phrase, but for the tune's first.
pub data Score {
  notes: List<Note> = [],
  names: List<Text> = [],
  bar_lines: List<Tick> = [],
  marks: List<Size> = [],
  end: Tick = 0,
  problems: List<Problem> = [],
}

// A first bar that's shorter than the second is an upbeat, which is bar 0.
pub fn Score.first_bar_number(self) -> Int {
  first_end = @bar_lines.first() else return 1
  second_end = @bar_lines.get(1) else @end
  if first_end < second_end - first_end { 0 } else { 1 }
}

// The number of the bar that a note starts in.
pub fn Score.bar_of(self, index: Int) -> Int {
  @first_bar_number() + @bar_lines.count(line => line <= @notes[index].start)
}

// The bar that it ends in, which is a later one if it's tied over a bar line.
pub fn Score.last_bar_of(self, index: Int) -> Int {
  @first_bar_number() + @bar_lines.count(line => line < @notes[index].end())
}

// It has one voice, a name for each note, and no more notes than the page can search.
spec fn is_melody(score: Score) -> Bool {
  score.names.size == score.notes.size
    and score.notes.size <= most_notes
    and every note in score.notes { note.start + note.length <= score.end }
    and every i in 1..score.notes.size {
      score.notes[i - 1].start + score.notes[i - 1].length <= score.notes[i].start
    }
}

// Each mark has a note on either side, and no two are in one place.
spec fn has_marks_between_notes(score: Score) -> Bool {
  every mark in score.marks { 0 < mark < score.notes.size }
    and every i in 1..score.marks.size { score.marks[i - 1] < score.marks[i] }
}

pub fn read(text: Str) -> Score {
  claim is_melody(result) and has_marks_between_notes(result)

  var reader = Reader {}
  for token in tokens(text) {
    reader.read(token) catch mistake {
      reader.score.problems.push(Problem { token, mistake })
      if mistake == :too_long { return reader.score }
    }
  }

  reader.drop_tie()
  reader.score
}

const separators = ascii_set(" \t\r,")
const word_ends = ascii_set(" \t\r,|;")

// A bar line or a mark is a word of its own, even with no space beside it.
fn tokens(text: Str) -> List<Token> {
  var found = List<Token>()
  for index, typed in text.lines() {
    // Pasted text often has no-break spaces. Each is two bytes, so this keeps the columns.
    line = typed.replace("\u{a0}", "  ")
    var column = line.bytes.skip(0, separators)
    while column < line.size {
      end = column + max(1, line.bytes[column..].find_in_or_end(word_ends))
      found.push(Token { text: line[column..end], line: index + 1, column })
      column = line.bytes.skip(end, separators)
    }
  }

  found
}

// An octave and a length hold until another is written. `tie` is a word whose note isn't over.
type Reader {
  score: Score = Score {},
  octave: Int = 4,
  length: Length = quarter_note,
  tie: Token? = none,
  has_phrase_ended: Bool = false,
}

spec fn Reader.is_between_words(self) -> Bool {
  is_melody(@score)
    and has_marks_between_notes(@score)
    and (@tie is none or @score.notes.last()?.end() == @score.end)
}

fn Reader.read(edit self, token: Token) {
  proved require @is_between_words()
  claim @is_between_words()

  // A mark takes no time and isn't a bar line. The octave, the length and a tie carry over it.
  claim if token.text == ";" {
    succeeds and identical(self, Reader { ..old self, has_phrase_ended: true })
  }

  match token.text {
    "|" => @add_bar_line()
    ";" => @has_phrase_ended = true
    else => @add_word(word.read(token.text), token)
  }
}

fn Reader.add_word(edit self, written: Word, token: Token) {
  proved require @is_between_words()
  claim @is_between_words()

  // A word is only refused if it's off the piano or the tune is full, and then it changes nothing.
  spec is_off_the_piano = written.sound is :note(_, semitone, octave)
    and not 21 <= key_of(semitone, octave else old @octave) <= 108
  claim if fails {
    is_off_the_piano
      or old @score.notes.size == most_notes
      or old @score.end + (written.length else old @length) > note.last_tick
  }

  claim if fails { identical(self, old self) }

  // Any other takes up its length, which carries on.
  claim if succeeds {
    @length == (written.length else old @length)
      and @score.end == old @score.end + @length
      and (@tie is not none) == written.is_tied
  }

  // A rest leaves the notes alone.
  claim if succeeds and written.sound is :rest {
    @score.notes == old @score.notes and @octave == old @octave
  }

  // A name sounds its key for all of that time.
  claim if succeeds and written.sound is :note(_, semitone, octave) {
    @octave == (octave else old @octave) and adds_key(old self, @score, key_of(semitone, @octave))
  }

  length = written.length else @length
  end = Tick.of(@score.end + length) else fail Mistake.too_long
  match written.sound {
    :rest => @drop_tie()
    :note(name, semitone, octave) => @add_note(name, semitone, octave else @octave, length)
  }

  @length = length
  @score.end = end
  @tie = if written.is_tied { token } else { none }
}

// C4 is middle C.
spec fn key_of(semitone: Int, octave: Int) -> Int { 60 + 12 * (octave - 4) + semitone }

// The key is held on if a tie led to it, and otherwise struck anew. No earlier note changes.
spec fn adds_key(before: Reader, after: Score, pitch: Int) -> Bool {
  newest = after.notes.last() else return false
  (earlier, start) = if before.tie is not none
      and before.score.notes.last() is some(held)
      and held.pitch == pitch {
    (before.score.notes[..before.score.notes.size - 1], held.start)
  } else {
    (before.score.notes[..], before.score.end)
  }

  after.notes == earlier + [newest]
    and newest.pitch == pitch
    and newest.start == start
    and newest.length == after.end - start
}

fn Reader.add_note(edit self, name: Str, semitone: Int, octave: Int, length: Length) {
  pitch = Pitch.of(12 * (octave + 1) + semitone) else fail Mistake.off_the_piano
  count = @score.notes.size
  if @tie is not none and @score.notes[count - 1].pitch == pitch {
    @score.notes[count - 1].length += length
  } else {
    if count == most_notes { fail Mistake.too_long }
    @drop_tie()
    @score.notes.push(Note { pitch, start: @score.end, length })
    @score.names.push("{name}{octave}")
    if @has_phrase_ended and count > 0 { @score.marks.push(count) }
    @has_phrase_ended = false
  }

  @octave = octave
}

// A double bar line counts once, and one before the first note doesn't count.
fn Reader.add_bar_line(edit self) {
  if @score.end > (@score.bar_lines.last() else 0) { @score.bar_lines.push(@score.end) }
}

fn Reader.drop_tie(edit self) {
  if @tie.take() is some(token) { @score.problems.push(Problem { token, mistake: :loose_tie }) }
}

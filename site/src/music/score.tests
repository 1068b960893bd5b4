fn pitches(text: Str) -> List<Int> { read(text).notes.map(note => Int(note.pitch)) }
fn lengths(text: Str) -> List<Int> { read(text).notes.map(note => Int(note.length)) }
fn starts(text: Str) -> List<Int> { read(text).notes.map(note => Int(note.start)) }
fn mistakes(text: Str) -> List<Mistake> { read(text).problems.map(problem => problem.mistake) }

test "names, accidentals and octaves give the piano's keys" {
  expect pitches("C4 D4 E4 F4 G4 A4 B4 C5") == [60, 62, 64, 65, 67, 69, 71, 72]
  expect pitches("F#4 F♯4 Bb3 bb3 B♭3 b3 F♮4 Cb4 B#3") == [66, 66, 58, 58, 58, 59, 65, 59, 60]
  expect pitches("A0 C8") == [21, 108]
  expect read("f#5 Bb A♮3").names == ["F♯5", "B♭5", "A3"]
}

test "lengths can be dotted, or triplets" {
  expect lengths("C/1 C/2 C/4 C/8 C/16 C/32") == [384, 192, 96, 48, 24, 12]
  expect lengths("C/2. C/4.. C/8t C/32.. C/32t") == [288, 168, 32, 21, 8]
}

test "an octave and a length hold until another is written" {
  expect pitches("C D5 E\nF3 G") == [60, 74, 76, 53, 55]
  expect lengths("C D/8 E R/2 F") == [96, 48, 48, 192]
}

test "a rest leaves a gap" {
  expect starts("R/8 C/4 r D") == [48, 240]
  expect read("C R/2").end == 288
}

test "a tie makes one note, even over a bar line" {
  expect lengths("C/2~ | C/4~ C/8 C") == [336, 48]
  expect mistakes("C/2~ | C/4") == []
  expect mistakes(each("C~ D", "C~ R C", "C~", "R~ C")) == [:loose_tie]
  expect lengths("C~ R C") == [96, 96]
}

test "bar lines number the bars" {
  score = read("| C D|E || F, G\u{a0}A |")
  expect score.bar_lines == [192, 288, 576]
  expect [0, 1, 2, 3, 5].map(index => score.bar_of(index)) == [1, 1, 2, 3, 3]
}

test "a mark starts a phrase at the next note that's struck" {
  expect read("C D ; E F;G").marks == [2, 4]
  expect read("C ; R H4 | D").marks == [1]
  expect read("C~ ; C D").marks == [1]
}

test "marks count once, and only with a note struck on each side" {
  expect read("C ;; R ; | ; D").marks == [1]
  expect read(each(";", "; C D ;", "R ; C D ; R", "C~ ; C", "C ; H4")).marks == []
  expect read("{"C ".repeat(400)} ; D").marks == []
}

test "a mark isn't a bar line, and octaves, lengths and ties carry over it" {
  score = read("; C4/4 E D G~;G;; R C5 E D G/2 ;")
  expect score == Score { ..read("C4/4 E D G~ G R C5 E D G/2"), marks: [4] }
  expect score.problems == [] and score.bar_lines == [] and score.notes.size == 8
  expect read("C5/8;D").notes == read("C5/8 D5/8").notes
}

test "marks never change how any text sounds" (picks: List<u8>) {
  pieces = ["C", "D", "C~ ", "5", "/8", "~", " ", "|", "R", "\n", ";", ";"]
  text = picks.map(pick => pieces[pick % 12]).join("")
  expect Score { ..read(text), marks: [] } == read(text.replace(";", " "))
}

test "a word that can't be read is skipped, and changes nothing after it" {
  score = read("C5/8\n  C9/2 D")
  expect score.notes == read("C5/8 D").notes
  expect score.problems
    == [Problem { token: Token { text: "C9/2", line: 2, column: 2 }, mistake: :off_the_piano }]
}

test "each mistake gets its own advice" {
  expect mistakes(each("H4", "/4", "é", "~", "R4")) == [:unknown_name]
  expect mistakes(each("C44", "C4q", "C##", "Cé")) == [:unknown_octave]
  expect mistakes(each("C/", "C/0", "C/3", "C/4.t")) == [:unknown_length]
  expect mistakes(each("G#0", "C#8")) == [:off_the_piano]
}

test "a tune that's too long is cut short, with one report" {
  expect mistakes("C ".repeat(400)) == []
  expect mistakes("C ".repeat(450)) == [:too_long]
  expect pitches("C ".repeat(450)).size == 400
  expect mistakes("R/1 ".repeat(2100)) == [:too_long]
}

test "the last note that fits can still be tied, and followed by a rest" {
  score = read("{"C ".repeat(399)} D~ | D/2 R")
  expect score.problems == []
  expect score.notes[399] == Note { pitch: 62, start: 399 * 96, length: 288 }
  expect score.end == 404 * 96
}

test "any text gives notes that follow one another" (picks: List<u8>, noise: Text) {
  pieces = ["C", "b", "#", "5", "/8", ".", "t", "~", " ", " ", "|", "R", "\n", noise[..]]
  score = read(picks.map(pick => pieces[pick % 14]).join(""))
  expect score.names.size == score.notes.size
  for i in 1..score.notes.size { expect score.notes[i - 1].end() <= score.notes[i].start }
  expect score.notes.all(note => note.end() <= score.end)
}

// These tunes are made up as music first and then typed, so the test knows every note without
// reading anything.
table Value    | typed: Str | ticks: Length {
  quarter      | "/4"       | 96
  eighth       | "/8"       | 48
  whole        | "/1"       | 384
  dotted_half  | "/2."      | 288
  twice_dotted | "/32.."    | 21
  triplet      | "/16t"     | 16
}

table Gap       | typed: Str {
  space         | " "
  comma         | ","
  tab           | "\t"
  no_break      | "\u{a0}"
  new_line      | "\r\n"
  bar           | "|"
  double_bar    | " ||\n"
  mark          | ";"
  marked_bar    | " ;|; "
  bad_name      | " H2/2~ "
  bad_length    | " D2/3~ "
  off_the_piano | " D9/2~ "
}

// Most notes are near middle C, so that an octave often carries on and a pitch often repeats.
type Near = Int where 58 <= it <= 62
type Tone = near(Near) | anywhere(Pitch) | silence

// One word. If it's terse, it leaves out an octave or a length that hasn't changed.
data Written { value: Value, has_flats: Bool, is_terse: Bool, gap: Gap }

// A note that has several words is tied.
type Words = List<Written> where 1 <= it.size <= 3
data Event { tone: Tone, words: Words }
type Events = List<Event> where it.size <= 30

// B♯ and C♭ are numbered by their letter's octave, and not their key's.
fn spell(pitch: Int, has_flats: Bool) -> (Text, Int) {
  flats = ["Cb", "C", "Db", "D", "Eb", "Fb", "F", "Gb", "G", "Ab", "A", "Bb"]
  sharps = ["C#", "D", "D#", "E", "E#", "F#", "G", "G#", "A", "A#", "B", "B#"]
  (names, above_first) = if has_flats { (flats, pitch - 11) } else { (sharps, pitch - 13) }
  (names[above_first % 12], above_first / 12)
}

// `meant` is the music that has been typed so far, with none of its problems.
data Typist { text: Text = "", meant: Score = Score {}, octave: Int = 4, value: Value = :quarter }

fn Typist.add_word(edit self, name: Str, written: Written, is_tied: Bool) {
  length = if written.is_terse and written.value == @value { "" } else { written.value.typed }
  @text.add("{name}{length}{if is_tied { "~" } else { "" }}{written.gap.typed}")
  @value = written.value
  @meant.end += written.value.ticks
  if written.gap is :bar | :double_bar | :marked_bar { @meant.bar_lines.push(@meant.end) }
  if written.gap is :mark | :marked_bar { @meant.marks.push(@meant.notes.size) }
}

fn Typist.add_note(edit self, pitch: Pitch, words: [Written]) {
  length = words.sum(written => written.value.ticks)
  @meant.notes.push(Note { pitch, start: @meant.end, length })
  for index, written in words {
    (name, octave) = spell(pitch, written.has_flats)
    if index == 0 {
      @meant.names.push("{name.replace("#", "♯").replace("b", "♭")}{octave}")
    }

    typed = if written.is_terse and octave == @octave { name } else { "{name}{octave}" }
    @add_word(typed, written, index < words.size - 1)
    @octave = octave
  }
}

test "a tune reads back as it was meant, however it's typed" (events: Events) {
  var typist = Typist {}
  for event in events {
    match event.tone {
      :near(pitch) => typist.add_note(pitch, event.words)
      :anywhere(pitch) => typist.add_note(pitch, event.words)
      :silence => for written in event.words { typist.add_word("R", written, false) }
    }
  }

  marks = List
    .filled_by(typist.meant.notes.size, index => Size(index))
    .filter(index => index > 0 and typist.meant.marks.has(index))

  score = read(typist.text)
  expect Score { ..score, problems: [] } == Score { ..typist.meant, marks }

  // Just the bad words are reported, each at the place where it was typed.
  gaps = events.flat_map(event => event.words.map(written => written.gap))
  bad_words = gaps.filter(gap => gap is :bad_name | :bad_length | :off_the_piano)
  expect score.problems.size == bad_words.size
  for index, problem in score.problems {
    Token { text, line, column } = problem.token
    expect text == bad_words[index].typed.trim()
    expect typist.text.lines()[line - 1][column..].starts_with(text)
  }
}

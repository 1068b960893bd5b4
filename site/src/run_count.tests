// How the playings of a run are counted, as that shows in the arches.
import ./analysis { Analysis, describe }
import ./examples
import ./music/echo { Echo }
import ./music/musician
import ./music/note { Note }
import ./music/samples { Few, Overlapping, Places, Playings, RunFigure, Step, Times }
import ./music/score { Score }

test "a figure that's played three times running has an echo between each two playings" {
  expect describe("C/8 E D G/4 ".repeat(3), 4) == [
    "notes 1–4 to notes 5–8: the same",
    "notes 1–4 to notes 9–12: the same",
    "notes 5–8 to notes 9–12: the same",
  ]
}

const broken_chord = "C4/8 G E G | "

// Bar 2 is bar 1 upside down, and bar 3 is bar 2 lower. Notes 4–7 also match notes 8–11.
const changing_run = "G4/4 E5/8 D/4 B4 | A C/8 D/4 F | E G3/8 A/4 C4 | "

test "a broken chord that's played three times has an echo between each two bars" {
  expect describe(broken_chord.repeat(3), 4)
    == ["bar 1 to bar 2: the same", "bar 1 to bar 3: the same", "bar 2 to bar 3: the same"]
}

test "a figure that's played four times has its arches on the playings, with no bar lines" {
  expect describe("C4/8 G E G ".repeat(4), 4) == [
    "notes 1–4 to notes 5–8: the same",
    "notes 1–8 to notes 9–16: the same",
    "notes 9–12 to notes 13–16: the same",
  ]
}

test "two playings are hidden by a longer match, even one that only slides" {
  // Bar 3 to bar 4 is inside bars 2–3 to bars 4–5.
  expect describe(broken_chord.repeat(5), 4) == [
    "bar 1 to bar 2: the same",
    "bars 1–2 to bars 3–4: the same",
    "bars 1–2 to bars 4–5: the same",
    "bar 4 to bar 5: the same",
  ]
}

test "groups of playings are counted from the run's first note too" {
  expect describe(broken_chord.repeat(8), 4) == [
    "bar 1 to bar 2: the same",
    "bars 1–2 to bars 3–4: the same",
    "bars 1–3 to bars 4–6: the same",
    "bars 1–4 to bars 5–8: the same",
    "bars 5–6 to bars 7–8: the same",
    "bar 7 to bar 8: the same",
  ]
}

test "the count starts at the run's first note, and not at the tune's" {
  expect describe("A3/4. B/8 | {broken_chord.repeat(4)} F/2 |", 4)
    == ["bar 2 to bar 3: the same", "bars 2–3 to bars 4–5: the same", "bar 4 to bar 5: the same"]
}

test "a playing that's cut short gets no arch" {
  expect describe("C/8 E D G/4 | C/8 E D G/4 | C/8 E", 4) == ["bar 1 to bar 2: the same"]
}

test "a run goes on though its figure changes in a different way each time" {
  expect describe(changing_run, 4) == [
    "bar 1 to bar 2: upside down, starting 2 semitones higher",
    "bar 1 to bar 3: upside down, starting 3 semitones lower",
    "bar 2 to bar 3: 5 semitones lower",
  ]
}

test "a group starts where a playing does, though it would match a note sooner" {
  // Bars 1–2 don't match bars 3–4, but notes 4–11 match notes 12–19.
  expect describe("{changing_run} B3 D/8 E/4 G | F A2/8 B/4 D3 |", 4) == [
    "bar 1 to bar 2: upside down, starting 2 semitones higher",
    "bar 1 to bar 3: upside down, starting 3 semitones lower",
    "bar 1 to bar 4: upside down, starting 8 semitones lower",
    "bar 1 to bar 5: upside down in the scale, starting 8 scale steps lower",
    "bars 1–2 to bars 4–5: 9 scale steps lower",
    "bar 2 to bar 3: 5 semitones lower",
    "bars 2–3 to bars 4–5: 6 scale steps lower",
    "bar 4 to bar 5: 3 scale steps lower",
  ]
}

test "a group starts where a playing does, even if one playing is too short for an arch" {
  expect describe("C4/4 D/8 F | A/4 G/8 E | G/4 F/8 D | F/4 E/8 C | E/4 D/8 B3", 4)
    == ["bars 1–2 to bars 4–5: 5 semitones lower", "bars 2–3 to bars 4–5: 2 scale steps lower"]
}

test "an upbeat that fits the figure is its run's first note" {
  expect describe("G4/8 C G E G C G E G", 4) == ["notes 1–4 to notes 5–8: the same"]
}

test "a run that begins in another's last playing has its own count" {
  expect describe("C4/8 D E F G A | {"B C5 A4 F | ".repeat(4)}", 4) == [
    "bar 1 to bars 1–2: 7 semitones higher",
    "bar 2 to bar 3: the same",
    "bars 2–3 to bars 4–5: the same",
    "bar 4 to bar 5: the same",
  ]
}

test "a run begins on the last note of the one before, if that fits its figure" {
  expect describe("C4/8 G E G  C G E G  B3 G4 D G  B3 G4 D G", 4)
    == ["notes 1–4 to notes 5–8: the same", "notes 8–11 to notes 12–15: the same"]
}

// Both halves are played twice, and it's marked every four bars.
fn written_out_minuet() -> Text {
  bars = examples.minuet.text.split('|').list()
  [bars[..16], bars[16..32]].map(half => "{half.join("|")};|".repeat(2)).join("")
}

test "the written-out minuet's second repeat begins on its mark" {
  for shortest in [4, 5] {
    names = describe(written_out_minuet(), shortest)
    unmarked = describe(written_out_minuet().replace(";", ""), shortest)
    expect names.filter(name => not unmarked.has(name)) == ["bars 33–48 to bars 49–64: the same"]
    expect unmarked.filter(name => not names.has(name)) == ["bars 32–47 to bars 48–63: the same"]
  }

  read = score.read(written_out_minuet())
  expect read.notes.size == 252 and Analysis(read, :g, 4).form?.kept_size() == 91
}

test "without marks, it begins on the last note of the first" {
  names = describe(written_out_minuet().replace(";", ""), 5)
  expect names.has("bars 32–47 to bars 48–63: the same")
  expect not names.has("bars 33–48 to bars 49–64: the same")
}

test "a figure that repeats from a mark is counted from there" {
  text = "C4/8 G E G | C G E G ; | B3 G4 D G | B3 G4 D G"
  expect describe(text, 4) == ["bar 1 to bar 2: the same", "bar 3 to bar 4: the same"]
  expect describe(text.replace(";", ""), 4)
    == ["bar 1 to bar 2: the same", "bars 2–3 to bars 3–4: the same"]
}

fn touching_arches(text: Str) -> List<Text> { analysis.touching(Analysis(score.read(text), :c, 4)) }

test "a repeat that crosses a mark gives way, unless it starts a phrase too" {
  expect touching_arches("A3/1 G4/8 C G E G C G E G") == ["1+4"]
  expect touching_arches("A3/1 G4/8 ; C G E G C G E G") == ["2+4"]
  expect touching_arches("A3/1 ; G4/8 ; C G E G C G E G") == ["1+4"]
  expect touching_arches("G4/8 ; C G E G C G E G") == ["0+4"]
}

test "an arch crosses a mark from which no figure of its size repeats" {
  expect touching_arches("A3/1 C4/8 G ; E G C G ; E G") == ["1+4"]
}

test "a group is counted from a mark, though that's partway through a shorter figure's playing" {
  text = "{changing_run} B3 D/8 E/4 G | F A2/8 B/4 D3 |"
  expect touching_arches(text) == ["0+4", "4+4", "4+8", "12+4"]
  expect touching_arches(text.replace("B4", "; B4")) == ["0+4", "3+8", "4+4", "12+4"]
}

test "a slide gets no arch, even when its figure is too short to draw" {
  expect describe("G/4 G/8 E/2 | D/4 D/8 F/2 | E/4 E/8 G/2 | F/4 F/8 A/2 | G/4 G/8 E/2", 6) == []
}

test "a run that begins among the slides of another gets one arch" {
  // A scale turns round at its tenth note. On the way up, notes 3–6 also match notes 7–10.
  expect touching_arches("C4 D E F G A B C5 D E D C B4") == ["0+4", "0+5", "5+4"]
}

test "a run keeps its count, though a shorter figure's run begins inside it" {
  // From the third note on, D A F A takes turns with C G E G.
  names = describe("{"E4/8 G/4 D/8 A F A/4 C/8 G | ".repeat(3)} E/8 G/4", 8)
  expect names
    == ["bar 1 to bar 2: the same", "bars 1–2 to bars 3–4: the same", "bar 2 to bar 3: the same"]
}

test "a repeat keeps its arch within the run of a figure that it isn't a group of" {
  // These are also four playings of three notes, starting with E D C.
  expect describe("E D | C D E F | D E F G | A B", 3).has("bar 1 to bar 2: 1 scale step higher")
}

test "a repeat keeps its arch if it goes on past a shorter figure's last whole playing" {
  // The first sixteen notes are also four playings of four, starting with G A B C.
  names = describe("G3/8 A B | {"C4 D E F G F E D | ".repeat(2)}", 4)
  expect names.has("bar 1 to bar 2: the same")
}

// Generated runs.

fn arches(notes: [Note]) -> List<Echo> { Analysis(Score { notes }, :c, 3).echoes }

test "a steady run is counted from its first note, in playings and in groups of them" (
  before: Few,
  figure: RunFigure,
  times: Times,
  shift: Step,
  missing: Few,
  after: Few,
) {
  var notes = List<Note>()
  samples.add_strays(edit notes, before)
  for time in 0..times {
    samples.add_playing(edit notes, figure, (time - times / 2) * shift)
  }

  notes.truncate(notes.size - missing % figure.steps.size)
  samples.add_strays(edit notes, after)

  expect arches(notes) == echo.find(notes, :c, 3).filter(found => {
    found.first + found.size < found.second or (found.first - before) % found.size == 0
  })
}

test "however a run's figure changes, an arch whose ends touch starts where a playing does" (
  before: Few,
  figure: RunFigure,
  playings: Playings,
) {
  var notes = List<Note>()
  samples.add_strays(edit notes, before)
  for playing in playings {
    samples.add_playing(edit notes, figure, playing.shift, is_mirrored: playing.is_mirrored)
  }

  drawn = arches(notes)
  for found in echo.find(notes, :c, 3) {
    if found.first + found.size < found.second { continue }
    is_on_a_playing = (found.first - before) % figure.steps.size == 0
    if not is_on_a_playing { expect not drawn.has(found) }
    if is_on_a_playing and found.size == figure.steps.size { expect drawn.has(found) }
  }
}

test "runs that overlap get the arches that a musician would give them" (
  runs: Overlapping,
  longer: Few,
) {
  notes = runs.notes()
  for shortest in [3, 4 + longer] {
    expect Analysis(Score { notes }, :c, shortest).echoes == musician.arches(notes, :c, shortest)
  }
}

test "so do runs with marks anywhere in them, and their kit of figures is the same" (
  runs: Overlapping,
  places: Places,
) {
  notes = runs.notes()
  marks = samples.marks_at(places, notes.size)
  marked = Analysis(Score { notes, marks }, :c, 3)
  expect marked.echoes == musician.arches(notes, :c, 3, marks: marks)
  expect marked.kit == Analysis(Score { notes }, :c, 3).kit
}

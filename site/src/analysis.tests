import ./examples
import ./words

fn describe(text: Str, shortest: Shortest) -> List<Text> {
  read = score.read(text)
  Analysis(read, scale.guess(read.notes), shortest).echoes.map(found => {
    (from, to) =
      (words.place(read, found.first, found.size), words.place(read, found.second, found.size))
    "{from} to {to}: {words.change_name(found.change)}"
  })
}

test "a figure that's played three times running has an echo between each two playings" {
  expect describe("C/8 E D G/4 ".repeat(3), 4) == [
    "notes 1–4 to notes 5–8: the same",
    "notes 1–4 to notes 9–12: the same",
    "notes 5–8 to notes 9–12: the same",
  ]
}

const broken_chord = "C4/8 G E G | "

// Bar 2 is bar 1 upside down, and bar 3 is bar 2 lower. Notes 4–7 also match notes 8–11.
const changing_run = "G4/4 E5/8 D/4 B4 | A C/8 D/4 F | E G3/8 A/4 C4 | "

test "a broken chord that's played three times has an echo between each two bars" {
  expect describe(broken_chord.repeat(3), 4)
    == ["bar 1 to bar 2: the same", "bar 1 to bar 3: the same", "bar 2 to bar 3: the same"]
}

test "a playing that's cut short gets no arch" {
  expect describe("C/8 E D G/4 | C/8 E D G/4 | C/8 E", 4) == ["bar 1 to bar 2: the same"]
}

test "a run goes on though its figure changes in a different way each time" {
  expect describe(changing_run, 4) == [
    "bar 1 to bar 2: upside down, starting 2 semitones higher",
    "bar 1 to bar 3: upside down, starting 3 semitones lower",
    "bar 2 to bar 3: 5 semitones lower",
  ]
}

test "each example has its number of arches, and these are the ones whose ends touch" {
  (index, count, touching) = each(
    (0, 22, "16+5 48+5 53+5"),
    (1, 14, "24+8 32+8"),
    (2, 15, "0+7 7+7 22+7"),
    (3, 8, "1+5 16+5 32+5 48+5"),
    (4, 13, "0+4 8+3 14+6 26+3"),
  )

  example = examples.all[index]
  read = score.read(example.text)
  echoes = Analysis(read, scale.guess(read.notes), example.shortest).echoes
  expect echoes.size == count
  expect echoes.filter(is_back_to_back).map(found => "{found.first}+{found.size}").join(" ")
    == touching
}

test "the examples have no mistakes, and their bars are all full" {
  for example in examples.all {
    read = score.read(example.text)
    expect read.problems == []
    for index, line in read.bar_lines { expect line == (index + 1) * read.bar_lines[0] }
  }
}

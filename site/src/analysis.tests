import ./examples
import ./words

fn describe(text: Str, shortest: Shortest) -> List<Text> {
  read = score.read(text)
  Analysis(read, scale.guess(read.notes), shortest).echoes.map(found => {
    (from, to) =
      (words.place(read, found.first, found.size), words.place(read, found.second, found.size))
    "{from} to {to}: {words.change_name(found.change)}"
  })
}

test "a figure that's played three times running has an echo between each two playings" {
  expect describe("C/8 E D G/4 ".repeat(3), 4) == [
    "notes 1–4 to notes 5–8: the same",
    "notes 1–4 to notes 9–12: the same",
    "notes 5–8 to notes 9–12: the same",
  ]
}

test "the examples have no mistakes, and their bars are all full" {
  for example in examples.all {
    read = score.read(example.text)
    expect read.problems == []
    for index, line in read.bar_lines { expect line == (index + 1) * read.bar_lines[0] }
  }
}

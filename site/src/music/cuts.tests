import ./kit
import ./samples { Phrasing, tune_of }
import ./score

// The order in which a tune uses its parts.
fn form(text: Str, shortest: Int = 3) -> List<Size> {
  notes = score.read(text).notes
  kit.fold(notes, :c, choose(notes, :c, shortest)).pieces.map(piece => piece.part)
}

const figure = "C/8 E D/4 "

test "a tune that doesn't repeat is one part" {
  expect form("") == []
  expect form("C E D G/2 B/8 A C/4") == [0]
}

test "a figure that's played many times is one part" {
  times = each(2..10)
  expect form(figure.repeat(times)) == List.filled(times, 0)
}

test "a long repeat is folded further, along the repeats inside it" {
  half = "{figure} G/8 B A/4 F/2. "
  expect form("{half} B/1 D/8 {half}") == [0, 0, 1, 2, 0, 0, 1]
  expect form("{half} B/1 D/8 {half}", shortest: 4) == [0, 1, 0]
}

test "lone notes that are left over share a part, since any note is a change of any other" {
  expect form("{figure} F/2. {figure} B/1") == [0, 1, 0, 1]
}

test "a tune folds smaller just when it has an echo" (phrasing: Phrasing) {
  notes = tune_of(phrasing)
  folded = kit.fold(notes, :c, choose(notes, :c, 3))
  expect (folded.kept_size() == notes.size) == echo.find(notes, :c, 3).is_empty()
  expect folded.unfold() == notes
}

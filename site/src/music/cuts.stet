// Chooses where to cut a tune so that it folds into a small kit. This is only a good guess, and
// needs no proof, since `kit.fold` is right wherever the cuts are.
import ./echo
import ./note { Note }
import ./scale { Scale }

// Takes the longest phrase that returns, sets its copies aside, and goes on with what's left. That
// includes the phrase itself, which may be made of shorter ones.
pub fn choose(notes: [Note], scale: Scale, shortest: Int) -> Set<Int> {
  reaches = match_sizes(notes, scale)
  longest = reaches.map(row => row.max() else 0)
  var cutter = Cutter { sources: List.filled_by(notes.size, index => index) }
  for size in reverse shortest..=notes.size / 2 {
    for first in 0..notes.size {
      if longest[first] < size or not cutter.is_untouched(first, size) { continue }
      for second, reach in reaches[first] {
        if reach >= size and cutter.is_untouched(second, size) { cutter.pair(first, second, size) }
      }
    }
  }

  cutter.cut_copies()
  cutter.cuts
}

// For each two notes, the size of the longest match that begins at them.
fn match_sizes(notes: [Note], scale: Scale) -> List<List<Size>> {
  List.filled_by(notes.size, first => {
    List.filled_by(notes.size, second => {
      if first < second { echo.longest_at(notes, scale, first, second).size } else { 0 }
    })
  })
}

// `sources` has the earlier note that each one is a copy of, or its own index if there's none.
type Cutter { sources: List<Int>, cuts: Set<Int> = Set() }

// Whether a passage is still in one piece, and isn't a copy.
fn Cutter.is_untouched(self, from: Int, size: Int) -> Bool {
  @sources[from] == from and every index in from + 1..from + size { not @cuts.has(index) }
}

fn Cutter.pair(edit self, first: Int, second: Int, size: Int) {
  for edge in [first, first + size, second, second + size] { @cuts.add(edge) }
  for i in 0..size { @sources[second + i] = first + i }
}

// A copy is cut wherever its source was, so that their pieces still match.
fn Cutter.cut_copies(edit self) {
  for index, source in @sources {
    if @cuts.has(source) { @cuts.add(index) }
  }
}

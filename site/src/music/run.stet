// A run is a figure that's played several times running, each time under any change. Its playings
// are counted from its first note.
import ./echo { Echo }
import ./note { Note }
import ./scale { Scale }

// Two notes match so many others that a run of them says nothing about where a phrase starts.
const shortest_figure = 3

// Whether the `size` notes from `first` are a playing, and another follows. This leaves out a run
// that begins in the middle of another, since the two have to settle whose count holds.
pub spec fn is_playing(notes: [Note], scale: Scale, first: Int, size: Int) -> Bool {
  if first < 0 or size < shortest_figure { return false }
  returns_at_once(notes, scale, first, size)
    and (starts_afresh(notes, scale, first, size) or is_playing(notes, scale, first - size, size))
}

// Whether `first` is clear of every earlier figure that's about to return, and that `size` notes
// would hold a whole number of times.
spec fn starts_afresh(notes: [Note], scale: Scale, first: Int, size: Int) -> Bool {
  every figure in shortest_figure..=size {
    every earlier in first - figure + 1..first {
      if size % figure == 0 { not returns_at_once(notes, scale, earlier, figure) }
    }
  }
}

spec fn returns_at_once(notes: [Note], scale: Scale, first: Int, size: Int) -> Bool {
  any found: Echo {
    found.first == first
      and found.second == first + size
      and found.size == size
      and echo.is_match(notes, scale, 1, found)
  }
}

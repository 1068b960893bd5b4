// A run is a figure that's played several times running, each time under any change. Its playings
// are counted from its first note.
import ./echo { Echo }
import ./note { Note }
import ./scale { Scale }

// Two notes match so many others that a run of them says nothing about where a phrase starts.
const shortest_figure = 3

// Whether the `size` notes from `first` are a playing, and another follows. Where two runs of one
// size overlap, the earlier keeps its count. A run of groups waits for a playing to start.
pub spec fn is_playing(notes: [Note], scale: Scale, first: Int, size: Int) -> Bool {
  decreases (max(size, 0), 1, max(first + 1, 0))

  if first < 0 or size < shortest_figure { return false }
  returns_at_once(notes, scale, first, size)
    and every earlier in first - size + 1..first { not is_playing(notes, scale, earlier, size) }
    and (is_playing(notes, scale, first - size, size) or not has_to_wait(notes, scale, first, size))
}

// Whether `first` is partway through a shorter figure's playing, `size` notes are a group of those,
// and their run lasts for all of the passage and its echo.
spec fn has_to_wait(notes: [Note], scale: Scale, first: Int, size: Int) -> Bool {
  decreases (max(size, 0), 0, 0)

  any figure in shortest_figure..size {
    size % figure == 0 and any start in first - figure + 1..first {
      goes_on(notes, scale, start, figure, 2 * size / figure)
    }
  }
}

// Whether a playing starts at `start`, and at least this many more follow it.
spec fn goes_on(notes: [Note], scale: Scale, start: Int, figure: Int, more: Int) -> Bool {
  decreases (max(figure, 0), 2, 0)

  is_playing(notes, scale, start, figure)
    and every i in 1..more { is_playing(notes, scale, start + i * figure, figure) }
}

// Whether `later` starts partway through the figure that `earlier` repeats, and is as long as that
// figure or a group of them.
pub spec fn is_slide_of(later: Echo, earlier: Echo) -> Bool {
  ends_touch(later)
    and ends_touch(earlier)
    and earlier.first < later.first < earlier.second
    and later.size % earlier.size == 0
}

// The claims don't borrow the code's `is_back_to_back`, or a slip in it would change them too.
pub spec fn ends_touch(found: Echo) -> Bool { found.second - found.first == found.size }

// A repeat that isn't counted starts partway through a playing, and is as long as one or more.
pub proof fn yields_to_a_playing(notes: [Note], scale: Scale, slide: Echo) {
  require echo.is_match(notes, scale, shortest_figure, slide) and ends_touch(slide)
  require not is_playing(notes, scale, slide.first, slide.size)
  claim any rival: Echo {
    echo.is_match(notes, scale, shortest_figure, rival)
      and is_slide_of(slide, rival)
      and is_playing(notes, scale, rival.first, rival.size)
  }
}

// A run that doesn't begin in the middle of another is counted, however overlaps are settled.
pub proof fn counts_an_undisputed_run(notes: [Note], scale: Scale, first: Int, size: Int) {
  require is_undisputed(notes, scale, first, size)
  claim is_playing(notes, scale, first, size)
  decreases first

  if not starts_afresh(notes, scale, first, size) {
    counts_an_undisputed_run(notes, scale, first - size, size)
  }
}

spec fn is_undisputed(notes: [Note], scale: Scale, first: Int, size: Int) -> Bool {
  if first < 0 or size < shortest_figure { return false }
  returns_at_once(notes, scale, first, size)
    and (starts_afresh(notes, scale, first, size)
      or is_undisputed(notes, scale, first - size, size))
}

// It's false if `first` is partway through a figure that returns at once, and `size` notes are as
// long as that figure or a group of them.
spec fn starts_afresh(notes: [Note], scale: Scale, first: Int, size: Int) -> Bool {
  every figure in shortest_figure..=size {
    every earlier in first - figure + 1..first {
      if size % figure == 0 { not returns_at_once(notes, scale, earlier, figure) }
    }
  }
}

spec fn returns_at_once(notes: [Note], scale: Scale, first: Int, size: Int) -> Bool {
  any found: Echo {
    found.first == first
      and found.second == first + size
      and found.size == size
      and echo.is_match(notes, scale, 1, found)
  }
}

// For each size of figure, the first note of each playing that another follows.
pub type Playings = Map<Int, Set<Int>>

// Counts the figures of these sizes, and any that they could be groups of.
pub fn count(notes: [Note], scale: Scale, sizes: [Int]) -> Playings {
  claim every size in sizes {
    if shortest_figure <= size <= notes.size / 2 { result.has(size) }
  }

  claim every size, starts in result { is_count(notes, scale, size, starts) }

  var playings: Playings = Map()
  for size in shortest_figure..=notes.size / 2 {
    invariant every figure, starts in playings {
      shortest_figure <= figure < size and is_count(notes, scale, figure, starts)
    }

    invariant every group in sizes {
      every done in shortest_figure..size {
        if group % done == 0 { playings.has(done) }
      }
    }

    if sizes.any(group => group % size == 0) {
      // The figures of a figure are the group's too, so they've been counted.
      prove every group in sizes {
        every figure in shortest_figure..size {
          if group % size == 0 and size % figure == 0 { group % figure == 0 }
        }
      }

      playings[size] = count_size(notes, scale, size, playings)
    }
  }

  playings
}

// `starts` has just the playings of this size.
spec fn is_count(notes: [Note], scale: Scale, size: Int, starts: Set<Int>) -> Bool {
  every first in starts { is_playing(notes, scale, first, size) } and every first in 0..notes.size {
    if is_playing(notes, scale, first, size) { starts.has(first) }
  }
}

// `shorter` has the count of each figure that `size` notes could be a group of, and no wrong one.
spec fn has_figures(notes: [Note], scale: Scale, size: Int, shorter: Playings) -> Bool {
  every figure, starts in shorter {
    shortest_figure <= figure < size and is_count(notes, scale, figure, starts)
  }
    and every figure in shortest_figure..size {
      if size % figure == 0 { shorter.has(figure) }
    }
}

// This goes by the notes and not by the echoes, since a playing counts even if its echo is hidden.
fn count_size(notes: [Note], scale: Scale, size: Int, shorter: Playings) -> Set<Int> {
  require shortest_figure <= size <= notes.size / 2
  proved require has_figures(notes, scale, size, shorter)
  claim is_count(notes, scale, size, result)

  var starts = Set<Int>(), next = 0
  for first in 0..=notes.size - 2 * size {
    invariant next == 0 or (next - size < first and starts.has(next - size))
    invariant every start in starts {
      start + size <= next and is_playing(notes, scale, start, size)
    }

    invariant every start in 0..first {
      if is_playing(notes, scale, start, size) { starts.has(start) }
    }

    if first < next or echo.longest_at(notes, scale, first, first + size).size < size { continue }

    proof slides_just_when_it_has_to_wait(notes, scale, shorter, first, size)

    // A run that's under way keeps its count, whatever shorter runs begin inside it.
    if starts.has(first - size) or not is_sliding_group(shorter, first, size) {
      starts.add(first)
      next = first + size
    }
  }

  starts
}

// Whether this passage and its echo lie within a shorter figure's run, and are each as long as a
// group of its playings, but start partway through one.
fn is_sliding_group(shorter: Playings, first: Int, size: Int) -> Bool {
  any figure, starts in shorter {
    size % figure == 0 and any start in first - figure + 1..first {
      starts.has(start) and every i in 1..2 * size / figure { starts.has(start + i * figure) }
    }
  }
}

proof fn slides_just_when_it_has_to_wait(
  notes: [Note],
  scale: Scale,
  shorter: Playings,
  first: Size,
  size: Size,
) {
  require has_figures(notes, scale, size, shorter)
  claim is_sliding_group(shorter, first, size) == has_to_wait(notes, scale, first, size)

  prove every figure, starts in shorter {
    every start in first - figure + 1..first {
      goes_on(notes, scale, start, figure, 2 * size / figure)
        == (starts.has(start)
          and every i in 1..2 * size / figure { starts.has(start + i * figure) })
    }
  }
}

// A run is a figure that's played several times running, each time under any change. Its playings
// are counted from its first note, and a mark settles which note that is.
import ./echo { Echo }
import ./scale { Scale }
import ./score { Score }

// Two notes match so many others that a run of them says nothing about where a phrase starts.
const shortest_figure = 3

// Whether the `size` notes from `first` are a playing, and another follows. Where two runs of one
// size overlap, the earlier keeps its count. Unless it starts a phrase, a repeat gives way to one
// that does, and a run of groups waits for a playing to start.
pub spec fn is_playing(score: Score, scale: Scale, first: Int, size: Int) -> Bool {
  decreases (max(size, 0), 1, max(first + 1, 0))

  if first < 0 or size < shortest_figure { return false }
  returns_at_once(score, scale, first, size)
    and every earlier in first - size + 1..first { not is_playing(score, scale, earlier, size) }
    and (starts_a_phrase(score, first)
      or (not gives_way(score, scale, first, size)
        and (is_playing(score, scale, first - size, size)
          or not has_to_wait(score, scale, first, size))))
}

pub spec fn starts_a_phrase(score: Score, index: Int) -> Bool {
  index == 0 or any mark in score.marks { mark == index }
}

// Whether these notes cross a mark, from which a figure of their size repeats at once.
spec fn gives_way(score: Score, scale: Scale, first: Int, size: Int) -> Bool {
  any mark in score.marks {
    first < mark < first + size and returns_at_once(score, scale, mark, size)
  }
}

// Whether `first` is partway through a shorter figure's playing, `size` notes are a group of those,
// and their run lasts for all of the passage and its echo.
spec fn has_to_wait(score: Score, scale: Scale, first: Int, size: Int) -> Bool {
  decreases (max(size, 0), 0, 0)

  any figure in shortest_figure..size {
    size % figure == 0 and any start in first - figure + 1..first {
      goes_on(score, scale, start, figure, 2 * size / figure)
    }
  }
}

// Whether a playing starts at `start`, and at least this many more follow it.
spec fn goes_on(score: Score, scale: Scale, start: Int, figure: Int, more: Int) -> Bool {
  decreases (max(figure, 0), 2, 0)

  is_playing(score, scale, start, figure)
    and every i in 1..more { is_playing(score, scale, start + i * figure, figure) }
}

// Whether `later` starts partway through the figure that `earlier` repeats, and is as long as that
// figure or a group of them.
pub spec fn is_slide_of(later: Echo, earlier: Echo) -> Bool {
  ends_touch(later)
    and ends_touch(earlier)
    and earlier.first < later.first < earlier.second
    and later.size % earlier.size == 0
}

// Whether `wanted` starts partway through `rival`'s figure, or crosses the mark that it starts on.
pub spec fn may_yield(score: Score, wanted: Echo, rival: Echo) -> Bool {
  is_slide_of(wanted, rival)
    or (rival.size == wanted.size
      and is_slide_of(rival, wanted)
      and starts_a_phrase(score, rival.first)
      and not starts_a_phrase(score, wanted.first))
}

// The claims don't borrow the code's `is_back_to_back`, or a slip in it would change them too.
pub spec fn ends_touch(found: Echo) -> Bool { found.second - found.first == found.size }

// A repeat that isn't counted has yielded to one that is.
pub proof fn yields_to_a_playing(score: Score, scale: Scale, slide: Echo) {
  require echo.is_match(score.notes, scale, shortest_figure, slide) and ends_touch(slide)
  require not is_playing(score, scale, slide.first, slide.size)
  claim any rival: Echo {
    echo.is_match(score.notes, scale, shortest_figure, rival)
      and may_yield(score, slide, rival)
      and is_playing(score, scale, rival.first, rival.size)
  }
}

// A run that doesn't begin in the middle of another is counted, however overlaps are settled, until
// a mark starts a new one.
pub proof fn counts_an_undisputed_run(score: Score, scale: Scale, first: Int, size: Int) {
  require is_undisputed(score, scale, first, size)
  claim is_playing(score, scale, first, size)
  decreases first

  if not starts_afresh(score, scale, first, size) {
    counts_an_undisputed_run(score, scale, first - size, size)
  }
}

// A figure that repeats at once from a phrase's first note is counted from there. Only one that's
// counted from an earlier phrase's first note can stop that.
pub proof fn counts_from_a_mark(score: Score, scale: Scale, first: Int, size: Int) {
  require size >= shortest_figure and starts_a_phrase(score, first)
  require returns_at_once(score, scale, first, size)
  claim is_playing(score, scale, first, size) or any earlier in first - size + 1..first {
    starts_a_phrase(score, earlier) and is_playing(score, scale, earlier, size)
  }
}

spec fn is_undisputed(score: Score, scale: Scale, first: Int, size: Int) -> Bool {
  if first < 0 or size < shortest_figure { return false }
  returns_at_once(score, scale, first, size)
    and not gives_way(score, scale, first, size)
    and (starts_afresh(score, scale, first, size)
      or is_undisputed(score, scale, first - size, size))
}

// It's false if `first` is partway through a figure that returns at once, and `size` notes are as
// long as that figure or a group of them.
spec fn starts_afresh(score: Score, scale: Scale, first: Int, size: Int) -> Bool {
  every figure in shortest_figure..=size {
    every earlier in first - figure + 1..first {
      if size % figure == 0 { not returns_at_once(score, scale, earlier, figure) }
    }
  }
}

spec fn returns_at_once(score: Score, scale: Scale, first: Int, size: Int) -> Bool {
  any found: Echo {
    found.first == first
      and found.second == first + size
      and found.size == size
      and echo.is_match(score.notes, scale, 1, found)
  }
}

// For each size of figure, the first note of each playing that another follows.
pub type Playings = Map<Int, Set<Int>>

// Counts the figures of these sizes, and any that they could be groups of.
pub fn count(score: Score, scale: Scale, sizes: [Int]) -> Playings {
  claim every size in sizes {
    if shortest_figure <= size <= score.notes.size / 2 { result.has(size) }
  }

  claim every size, starts in result { is_count(score, scale, size, starts) }

  var playings: Playings = Map()
  for size in shortest_figure..=score.notes.size / 2 {
    invariant every figure, starts in playings {
      shortest_figure <= figure < size and is_count(score, scale, figure, starts)
    }

    invariant every group in sizes {
      every done in shortest_figure..size {
        if group % done == 0 { playings.has(done) }
      }
    }

    if sizes.any(group => group % size == 0) {
      // The figures of a figure are the group's too, so they've been counted.
      prove every group in sizes {
        every figure in shortest_figure..size {
          if group % size == 0 and size % figure == 0 { group % figure == 0 }
        }
      }

      playings[size] = count_size(score, scale, size, playings)
    }
  }

  playings
}

// `starts` has just the playings of this size.
spec fn is_count(score: Score, scale: Scale, size: Int, starts: Set<Int>) -> Bool {
  every first in starts { is_playing(score, scale, first, size) }
    and every first in 0..score.notes.size {
      if is_playing(score, scale, first, size) { starts.has(first) }
    }
}

// `shorter` has the count of each figure that `size` notes could be a group of, and no wrong one.
spec fn has_figures(score: Score, scale: Scale, size: Int, shorter: Playings) -> Bool {
  every figure, starts in shorter {
    shortest_figure <= figure < size and is_count(score, scale, figure, starts)
  }
    and every figure in shortest_figure..size {
      if size % figure == 0 { shorter.has(figure) }
    }
}

// This goes by the notes and not by the echoes, since a playing counts even if its echo is hidden.
fn count_size(score: Score, scale: Scale, size: Int, shorter: Playings) -> Set<Int> {
  require shortest_figure <= size <= score.notes.size / 2
  proved require has_figures(score, scale, size, shorter)
  claim is_count(score, scale, size, result)

  var starts = Set<Int>(), next = 0
  for first in 0..=score.notes.size - 2 * size {
    invariant next == 0 or (next - size < first and starts.has(next - size))
    invariant every start in starts {
      start + size <= next and is_playing(score, scale, start, size)
    }

    invariant every start in 0..first {
      if is_playing(score, scale, start, size) { starts.has(start) }
    }

    if first < next or not repeats(score, scale, first, size) { continue }

    proof slides_just_when_it_has_to_wait(score, scale, shorter, first, size)

    if first > 0 and not score.marks.has(first) {
      crossed = score.marks.filter(mark => first < mark < first + size)
      if crossed.any(mark => repeats(score, scale, mark, size)) { continue }

      // A run that's under way keeps its count, whatever shorter runs begin inside it.
      if not starts.has(first - size) and is_sliding_group(shorter, first, size) { continue }
    }

    starts.add(first)
    next = first + size
  }

  starts
}

fn repeats(score: Score, scale: Scale, first: Size, size: Int) -> Bool {
  require size >= shortest_figure
  claim result == returns_at_once(score, scale, first, size)

  first + 2 * size <= score.notes.size
    and echo.longest_at(score.notes, scale, first, first + size).size == size
}

// Whether this passage and its echo lie within a shorter figure's run, and are each as long as a
// group of its playings, but start partway through one.
fn is_sliding_group(shorter: Playings, first: Int, size: Int) -> Bool {
  any figure, starts in shorter {
    size % figure == 0 and any start in first - figure + 1..first {
      starts.has(start) and every i in 1..2 * size / figure { starts.has(start + i * figure) }
    }
  }
}

proof fn slides_just_when_it_has_to_wait(
  score: Score,
  scale: Scale,
  shorter: Playings,
  first: Size,
  size: Size,
) {
  require has_figures(score, scale, size, shorter)
  claim is_sliding_group(shorter, first, size) == has_to_wait(score, scale, first, size)

  prove every figure, starts in shorter {
    every start in first - figure + 1..first {
      goes_on(score, scale, start, figure, 2 * size / figure)
        == (starts.has(start)
          and every i in 1..2 * size / figure { starts.has(start + i * figure) })
    }
  }
}

// Where things go in the picture. From the top, it has the sky with its arches, the roll with the
// notes, and the strip of pieces. Time runs from left to right.
import math { pi }
import ./music/echo { Echo }
import ./music/note { Note, whole_note }
import ./music/score { Score }

pub const height = 460.0
pub const horizon = 270.0
pub const roll_bottom = 410.0
pub const strip_top = 428.0
pub const strip_height = 24.0

const margin = 20.0
const roll_padding = 12.0
const note_height = 7.0

pub data Rect { x: F64, y: F64, width: F64, height: F64 }

// The scales of one tune's picture. `middle` is the pitch that's halfway up the roll.
pub data Layout { width: F64, tick_width: F64, semitone_height: F64, middle: F64 }

pub fn Layout.new(score: Score, width: F64) -> Layout {
  (lowest, highest) = compass(score.notes)
  room = roll_bottom - horizon - 2.0 * roll_padding
  Layout {
    width,
    // The first few notes that are typed shouldn't each be as wide as the page.
    tick_width: (width - 2.0 * margin) / F64(max(score.end, 2 * whole_note)),
    semitone_height: room / max(highest - lowest, 12.0),
    middle: (lowest + highest) / 2.0,
  }
}

// The lowest and the highest pitch.
fn compass(notes: [Note]) -> (F64, F64) {
  pitches = notes.map(note => note.pitch)
  (F64(pitches.min() else 60), F64(pitches.max() else 60))
}

pub fn Layout.x(self, tick: Int) -> F64 { @playhead_x(F64(tick)) }
pub fn Layout.playhead_x(self, tick: F64) -> F64 { margin + tick * @tick_width }

pub fn Layout.note_rect(self, note: Note) -> Rect {
  center = (horizon + roll_bottom) / 2.0 - (F64(note.pitch) - @middle) * @semitone_height
  note_at(@x(note.start), center, F64(note.length) * @tick_width)
}

// A note is drawn a little short, so that two on the same pitch don't run together.
pub fn note_at(x: F64, center: F64, width: F64) -> Rect {
  Rect {
    x,
    y: center - note_height / 2.0,
    width: width - min(1.5, width / 4.0),
    height: note_height,
  }
}

// The points of a line through the middle of each note.
pub fn outline(notes: [Rect]) -> Text {
  notes.map(rect => "{rect.x + rect.width / 2.0},{rect.y + rect.height / 2.0}").join(" ")
}

// The left and right edges of a passage, or of half an ellipse that stands on the horizon.
pub data Span { left: F64, right: F64 }

pub fn Span.width(self) -> F64 { @right - @left }

pub fn Layout.span(self, passage: [Note]) -> Span {
  Span { left: @x(passage[0].start), right: @x(passage[passage.size - 1].end()) }
}

// Narrow arches are steeper than wide ones, so that they can be seen while the widest still fits.
fn Layout.rise(self, span: Span) -> F64 {
  (horizon - 10.0) * (span.width() / (@width - 2.0 * margin)).pow(0.6)
}

// An arch is the band between two half ellipses, and each of its feet is as wide as its passage.
pub data Arch { first: Span, second: Span, outer_rise: F64, inner_rise: F64 }

pub fn Layout.arch(self, notes: [Note], echo: Echo) -> Arch {
  var first = @span(echo.first_end(notes)), second = @span(echo.second_end(notes))

  // Passages that touch would make a solid dome, so a doorway is cut between them.
  if first.right == second.left {
    doorway = min(first.width(), second.width()) * 0.12
    first.right -= doorway
    second.left += doorway
  }

  Arch {
    first,
    second,
    outer_rise: @rise(around(first, second)),
    inner_rise: @rise(between(first, second)),
  }
}

fn around(first: Span, second: Span) -> Span { Span { left: first.left, right: second.right } }
fn between(first: Span, second: Span) -> Span { Span { left: first.right, right: second.left } }

pub fn Arch.path(self) -> Text {
  outer = half_ellipse(around(@first, @second), @outer_rise, is_rightward: true)
  inner = half_ellipse(between(@first, @second), @inner_rise)
  "M {@first.left.to_fixed(1)} {horizon} {outer} H {@second.left.to_fixed(1)} {inner} Z"
}

fn half_ellipse(span: Span, rise: F64, is_rightward: Bool = false) -> Text {
  (sweep, end) = if is_rightward { (1, span.right) } else { (0, span.left) }
  "A {(span.width() / 2.0).to_fixed(1)} {rise.to_fixed(1)} 0 0 {sweep} {end.to_fixed(1)} {horizon}"
}

pub fn blend(from: F64, to: F64, share: F64) -> F64 { from + (to - from) * share }

// A point `share` of the way over the arch, from where its phrase begins to where its echo does.
pub fn Arch.point(self, share: F64) -> (F64, F64) {
  (left, right) =
    (blend(@first.left, @first.right, share), blend(@second.right, @second.left, share))
  rise = blend(@outer_rise, @inner_rise, share)
  (blend(left, right, (1.0 - (pi * share).cos()) / 2.0), horizon - rise * (pi * share).sin())
}

// Where things go when the tune is folded. Each letter has a card, and its pieces stack up on it.
import ./layout { Rect, blend }
import ./music/kit { Kit }
import ./music/overlay { Spot }
import ./music/usage { Use }

const margin = 14.0
const top = 46.0
const gap = 6.0
const label_height = 42.0

// `shapes` has the original's notes and then each variant's, as they'd lie at the bottom of the
// stack. Each of the other `layers` is `lift` above the last.
pub data Card { frame: Rect, shapes: List<List<Rect>>, layers: Int, lift: F64 }

pub fn cards(kit: Kit, width: F64) -> List<Card> {
  stacks = parts_by_letter(kit)
  List.filled_by(stacks.size, letter => {
    frame = cell(letter, stacks.size, width)
    layers = kit.pieces.count(piece => stacks[letter].has(piece.part))
    label = min(label_height, frame.height * 0.4)
    room = (frame.height - label) * 0.85
    lift = min(5.0, room * 0.45 / F64(layers))
    thickness = lift * F64(layers - 1)
    area = Rect {
      x: frame.x + frame.width * 0.07,
      y: frame.y + label + thickness,
      width: frame.width * 0.86,
      height: room - thickness,
    }

    Card {
      frame,
      shapes: fit(stacks[letter].map(part => overlay.spots(kit, part)), area),
      layers,
      lift,
    }
  })
}

fn parts_by_letter(kit: Kit) -> List<List<Size>> {
  var stacks = List<List<Size>>()
  for part in 0..kit.parts.size {
    name = kit.name_of(part)
    if name.primes == 0 { stacks.push([]) }
    stacks[name.letter].push(part)
  }

  stacks
}

// One of `count` cells in a grid, which are about half as wide again as they're tall.
fn cell(index: Int, count: Int, picture_width: F64) -> Rect {
  (across, down) = (picture_width - 2.0 * margin, layout.roll_bottom - top)
  rows = (F64(count) * 1.5 * down / across).sqrt().round().to_int_clamped(1, count)
  columns = count.ceil_div(rows)
  (width, height) = (across / F64(columns), down / F64(count.ceil_div(columns)))
  Rect {
    x: margin + F64(index % columns) * width + gap,
    y: top + F64(index / columns) * height + gap,
    width: width - 2.0 * gap,
    height: height - 2.0 * gap,
  }
}

// Centers a stack's parts in an area. A short or a flat one isn't blown up to fill it.
fn fit(parts: [List<Spot>], area: Rect) -> List<List<Rect>> {
  var ticks = 0.0, most_notes = 0, lowest = parts[0][0].pitch, highest = parts[0][0].pitch
  for part in parts {
    most_notes = max(most_notes, part.size)
    for spot in part {
      ticks = max(ticks, spot.delay + spot.length)
      (lowest, highest) = (min(lowest, spot.pitch), max(highest, spot.pitch))
    }
  }

  width = min(area.width, F64(most_notes) * max(40.0, area.width / 8.0))
  semitone_height = area.height / max(highest - lowest, 10.0)
  parts.map(part => part.map(spot => {
    x = area.x + (area.width - width) / 2.0 + spot.delay / ticks * width
    rise = (spot.pitch - (lowest + highest) / 2.0) * semitone_height
    layout.note_at(x, area.y + area.height / 2.0 - rise, spot.length / ticks * width)
  }))
}

// Where one of a piece's notes lies in its layer of the stack.
pub fn Card.place(self, use: Use, index: Int) -> Rect {
  bottom = @shapes[use.name.primes][index]
  Rect { ..bottom, y: bottom.y - @lift * F64(use.layer) }
}

// Where a note is on its way from the roll to its stack. The pieces leave one after another, and
// `turn` runs from 0 for the first toward 1 for the last.
pub fn in_flight(from: Rect, to: Rect, progress: F64, turn: F64) -> Rect {
  time = (progress * 2.0 - turn).clamp(0.0, 1.0)
  share = time * time * (3.0 - 2.0 * time)
  Rect {
    x: blend(from.x, to.x, share),
    y: blend(from.y, to.y, share),
    width: blend(from.width, to.width, share),
    height: from.height,
  }
}

// Where things go when the tune is folded. Each part has a card, and its pieces stack up on it.
import ./layout { Rect, blend }
import ./music/change { Change }
import ./music/kit { Kit, Name, Opening, Piece, unfolded }
import ./music/note { Note }

const margin = 14.0
const top = 46.0
const gap = 6.0
const label_height = 42.0

// A piece with its notes. `first` is its first note's index in the tune, and `layer` counts the
// earlier pieces that have the same letter. `name` and `opening` are its part's.
pub data Use {
  piece: Piece,
  notes: List<Note>,
  first: Int,
  layer: Int,
  name: Name,
  opening: Opening?,
  is_return: Bool,
}

// The change that its label names.
pub fn Use.change(self) -> Change {
  if not @is_return and @opening is some(opening) { opening.change } else { @piece.change }
}

pub fn uses(kit: Kit) -> List<Use> {
  // The roll and the strip are drawn from these, so they have to spell the whole tune.
  claim result.flat_map(use => use.notes) == unfolded(kit)
  claim result.map(use => use.piece) == kit.pieces

  // Each one knows its place in the tune.
  claim every index, use in result {
    use.first == result[..index].sum(earlier => earlier.notes.size)
  }

  var found = List<Use>(), first = 0
  for piece in kit.pieces {
    name = kit.name_of(piece.part)
    found.push(Use {
      piece,
      notes: kit.notes_of(piece),
      first,
      layer: found.count(earlier => earlier.name.letter == name.letter),
      name,
      opening: kit.parts[piece.part].opening,
      is_return: found.any(earlier => earlier.piece.part == piece.part),
    })

    first += kit.parts[piece.part].size()
  }

  found
}

// `notes` is the bottom of the stack, and each of the other `layers` is `lift` above the last.
pub data Card { frame: Rect, notes: List<Rect>, layers: Int, lift: F64 }

pub fn cards(kit: Kit, width: F64) -> List<Card> {
  List.filled_by(kit.parts.size, part => {
    frame = cell(part, kit.parts.size, width)
    layers = kit.pieces.count(piece => piece.part == part)
    label = min(label_height, frame.height * 0.4)
    room = (frame.height - label) * 0.85
    lift = min(5.0, room * 0.45 / F64(layers))
    thickness = lift * F64(layers - 1)
    area = Rect {
      x: frame.x + frame.width * 0.07,
      y: frame.y + label + thickness,
      width: frame.width * 0.86,
      height: room - thickness,
    }

    Card { frame, notes: fit(kit.notes_in(part), area), layers, lift }
  })
}

// One of `count` cells in a grid, which are about half as wide again as they're tall.
fn cell(index: Int, count: Int, picture_width: F64) -> Rect {
  (across, down) = (picture_width - 2.0 * margin, layout.roll_bottom - top)
  rows = (F64(count) * 1.5 * down / across).sqrt().round().to_int_clamped(1, count)
  columns = count.ceil_div(rows)
  (width, height) = (across / F64(columns), down / F64(count.ceil_div(columns)))
  Rect {
    x: margin + F64(index % columns) * width + gap,
    y: top + F64(index / columns) * height + gap,
    width: width - 2.0 * gap,
    height: height - 2.0 * gap,
  }
}

// Centers a part in an area. A short or a flat one isn't blown up to fill it.
fn fit(part: [Note], area: Rect) -> List<Rect> {
  ticks = F64(part[part.size - 1].end() - part[0].start)
  width = min(area.width, F64(part.size) * max(40.0, area.width / 8.0))
  (lowest, highest) = layout.compass(part)
  semitone_height = area.height / max(highest - lowest, 10.0)
  part.map(note => {
    x = area.x + (area.width - width) / 2.0 + F64(note.start - part[0].start) / ticks * width
    rise = (F64(note.pitch) - (lowest + highest) / 2.0) * semitone_height
    layout.note_at(x, area.y + area.height / 2.0 - rise, F64(note.length) / ticks * width)
  })
}

// Where a note of the part lies in one layer of the stack.
pub fn Card.place(self, index: Int, layer: Int) -> Rect {
  Rect { ..@notes[index], y: @notes[index].y - @lift * F64(layer) }
}

// Where a note is on its way from the roll to its stack. The pieces leave one after another, and
// `turn` runs from 0 for the first toward 1 for the last.
pub fn in_flight(from: Rect, to: Rect, progress: F64, turn: F64) -> Rect {
  time = (progress * 2.0 - turn).clamp(0.0, 1.0)
  share = time * time * (3.0 - 2.0 * time)
  Rect {
    x: blend(from.x, to.x, share),
    y: blend(from.y, to.y, share),
    width: blend(from.width, to.width, share),
    height: from.height,
  }
}

// The notes of the tune, on a roll that's ruled into bars.
import ../folding
import ../kit_layout { Card }
import ../layout { Layout, horizon, roll_bottom }
import ../music/note { Note }
import ../music/usage { Use }
import ../player
import ../pointing
import ../study
import ../words

const bar_number_width = 30.0

pub view Bars(frame: Layout) {
  live starts = ([0] + study.tune.bar_lines).filter(start => start < study.tune.end)
  live numbered_every =
    1 + (F64(@starts.size) * bar_number_width / frame.width).to_int_clamped(0, 999)

  <g class="bars" aria-hidden="true">
    <rect class="ground" y={horizon} width={frame.width} height={layout.height - horizon}/>
    <line class="horizon" x2={frame.width} y1={horizon} y2={horizon}/>
    if not study.tune.bar_lines.is_empty() {
      for index, start in @starts key index {
        x = frame.x(start)
        number = study.tune.first_bar_number() + index
        <line class="bar-line" x1={x} x2={x} y1={horizon} y2={roll_bottom + 12.0}/>
        if number > 0 and (number - 1) % @numbered_every == 0 {
          <text class="bar-number" x={x + 4.0} y={roll_bottom + 10.0}>"{number}"</text>
        }
      }
    }
  </g>
}

// These are drawn from the kit even when the tune is open, so unfolding really does rebuild it.
pub view Notes(frame: Layout, cards: [Card]) {
  <g class="notes" class.folded={folding.is_folded}>
    for order, use in folding.uses key use.first {
      card = cards.get(use.name.letter) else continue
      <PieceNotes frame={frame} use={use} card={card} turn={F64(order) / F64(folding.uses.size)}/>
    }
  </g>
}

view PieceNotes(frame: Layout, use: Use, card: Card, turn: F64) {
  for index, note in use.notes key index {
    stacked = card.place(use, index)
    rect = kit_layout.in_flight(frame.note_rect(note), stacked, folding.progress, turn)
    <rect
      class="note kind-{words.kind_of(use.change()).name}"
      class.original={use.layer == 0}
      class.own={use.has_as_own(index)}
      class.sounding={player.is_sounding([note])}
      x={rect.x}
      y={rect.y}
      width={rect.width}
      height={rect.height}
      rx="2.5"
    />
  }
}

// A click on the roll goes back to the start of the note that's there, so that the note is heard.
pub view Seeker(frame: Layout) {
  fn seek_to(x: F64) {
    player.seek(study.tune.notes.last_where(note => frame.x(note.start) <= x)?.start else 0)
  }

  <rect
    class="seeker"
    role="presentation"
    y={horizon}
    width={frame.width}
    height={roll_bottom - horizon}
    on.click={seek_to(event.x * frame.width / event.width)}
  />
}

// Once the tune is folded, only the strip still runs in time.
pub view Playheads(frame: Layout) {
  top = layout.blend(horizon, roll_bottom + 10.0, folding.progress)

  for index, tick in player.playheads key index {
    x = frame.playhead_x(tick)
    <line class="playhead" x1={x} x2={x} y1={top} y2={layout.height}/>
  }
  if player.bookmark > 0.0 and not player.is_playing_tune {
    x = frame.playhead_x(player.bookmark)
    <line class="bookmark" x1={x} x2={x} y1={top} y2={layout.height}/>
  }
}

// Marks the two ends of the featured arch, and traces their outlines for the eye to compare.
pub view Ends(frame: Layout) {
  echo = pointing.featured_arch else return

  <g class="ends kind-{words.kind_of(echo.change).name}">
    <Passage frame={frame} notes={echo.first_end(study.tune.notes)}/>
    <Passage frame={frame} notes={echo.second_end(study.tune.notes)}/>
  </g>
}

// Marks the pieces that are being pointed at.
pub view PointedPieces(frame: Layout) {
  for use in pointing.pointed_uses key use.first {
    <g class="ends kind-{words.kind_of(use.change()).name}" class.original={use.layer == 0}>
      <Passage frame={frame} notes={use.notes}/>
    </g>
  }
}

view Passage(frame: Layout, notes: [Note]) {
  span = frame.span(notes)

  <rect
    class="passage"
    x={span.left}
    y={horizon}
    width={span.width()}
    height={roll_bottom - horizon}
  />
  <polyline class="outline" points={layout.outline(notes.map(note => frame.note_rect(note)))}/>
}

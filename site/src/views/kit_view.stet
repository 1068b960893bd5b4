// The cards of the kit, and the strip of pieces that spells the tune with them.
import ../folding
import ../kit_layout { Card, Use }
import ../layout { Layout, strip_height, strip_top }
import ../player
import ../study
import ../words

pub view Cards(cards: [Card]) {
  <g class="cards" opacity={(folding.progress * 2.0 - 0.4).clamp(0.0, 1.0)}>
    <text class="title" x="20" y="34">"The kit"</text>
    for part, card in cards key part { <PartCard part={part} card={card}/> }
  </g>
}

view PartCard(part: Size, card: Card) {
  live frame = card.frame
  live text_size = min(24.0, @frame.height / 3.5)
  live is_lit = folding.uses.any(use => use.piece.part == part and player.is_sounding(use.notes))

  fn play() { player.play_passage(study.findings.kit.notes_in(part)) }

  <g
    class="part"
    class.lit={@is_lit}
    class.pointed={folding.pointed.any(use => use.piece.part == part)}
    role="button"
    tabindex="0"
    aria-label={words.part_summary(part, card.shapes[0].size, card.layers)}
    on.click={play()}
    on.keydown.enter={play()}
    on.keydown.space.prevent={play()}
    on.pointerenter={folding.point_at(:part(part))}
    on.pointerleave={folding.point_at(none)}
    on.focus={folding.point_at(:part(part))}
    on.blur={folding.point_at(none)}
  >
    <rect x={@frame.x} y={@frame.y} width={@frame.width} height={@frame.height} rx="9"/>
    <polyline class="thread" points={layout.outline(card.shapes[0])}/>
    (inset, y) = (@text_size * 0.6, @frame.y + @text_size * 1.1)
    <text class="letter" x={@frame.x + inset} y={y} font-size={@text_size}>
      {words.letter_name(part)}
    </text>
    <text class="times" x={@frame.x + @frame.width - inset} y={y} font-size={@text_size * 0.6}>
      "×{card.layers}"
    </text>
  </g>
}

pub view Strip(frame: Layout) {
  <g class="strip">
    for use in folding.uses key use.first { <StripPiece frame={frame} use={use}/> }
  </g>
}

view StripPiece(frame: Layout, use: Use) {
  live span = frame.span(use.notes)
  live name = words.part_name(use.name)

  <g
    class="piece kind-{words.kind_of(use.piece.change).name}"
    class.original={use.layer == 0}
    class.lit={player.is_sounding(use.notes)}
    class.pointed={folding.pointed.any(other => other.first == use.first)}
    role="button"
    tabindex={if folding.is_folded { 0 } else { -1 }}
    aria-label={words.use_name(study.tune, use)}
    on.click={player.play_passage(use.notes)}
    on.keydown.enter={player.play_passage(use.notes)}
    on.keydown.space.prevent={player.play_passage(use.notes)}
    on.pointerenter={folding.point_at(:piece(use.first))}
    on.pointerleave={folding.point_at(none)}
    on.focus={folding.point_at(:piece(use.first))}
    on.blur={folding.point_at(none)}
  >
    <rect x={@span.left} y={strip_top} width={@span.width()} height={strip_height} rx="5"/>
    if @span.width() >= 10.0 * F64(@name.size) {
      <text x={@span.left + @span.width() / 2.0} y={strip_top + 17.0}>{@name}</text>
    }
  </g>
}

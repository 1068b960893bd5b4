// The cards of the kit, and the strip of pieces that spells the tune with them.
import browser
import ../folding
import ../kit_layout { Card }
import ../layout { Layout, strip_height, strip_top }
import ../player
import ../pointing { Device, Target }
import ../study
import ../words
import ../music/usage { Use }

pub view Cards(cards: [Card]) {
  <g class="cards" opacity={(folding.progress * 2.0 - 0.4).clamp(0.0, 1.0)}>
    <text class="title" x="20" y="34">"The kit"</text>
    for letter, card in cards key letter { <PartCard letter={letter} card={card}/> }
  </g>
}

view PartCard(letter: Size, card: Card) {
  live frame = card.frame
  live text_size = min(24.0, @frame.height / 3.5)
  live uses = folding.uses.filter(use => use.name.letter == letter)
  live is_lit = @uses.any(use => player.is_sounding(use.notes))

  <Pointable
    target={:stack(letter)}
    on.press={player.play_passage(@uses[0].notes)}
    class="part"
    class.lit={@is_lit}
    class.pointed={pointing.pointed_uses.any(use => use.name.letter == letter)}
    aria-label={words.stack_summary(@uses)}
  >
    <rect x={@frame.x} y={@frame.y} width={@frame.width} height={@frame.height} rx="9"/>
    <polyline class="thread" points={layout.outline(card.shapes[0])}/>
    for use in @uses key use.first {
      if not use.is_return and use.opening is some(opening) {
        branch = List.filled_by(use.notes.size, index => card.place(use, index))[opening.size - 1..]
        <polyline class="thread branch" points={layout.outline(branch)}/>
      }
    }
    (inset, y) = (@text_size * 0.6, @frame.y + @text_size * 1.1)
    <text class="letter" x={@frame.x + inset} y={y} font-size={@text_size}>
      {words.part_name(@uses[0].name)}
    </text>
    <text class="times" x={@frame.x + @frame.width - inset} y={y} font-size={@text_size * 0.6}>
      "×{card.layers}"
    </text>
  </Pointable>
}

pub view Strip(frame: Layout) {
  <g class="strip">
    for use in folding.uses key use.first { <StripPiece frame={frame} use={use}/> }
  </g>
}

view StripPiece(frame: Layout, use: Use) {
  live span = frame.span(use.notes)
  live name = words.part_name(use.name)
  live room = @span.width() / (10.0 * F64(@name.char_count()))

  <Pointable
    target={:piece(use.first)}
    on.press={player.play_passage(use.notes)}
    class="piece kind-{words.kind_of(use.change()).name}"
    class.original={use.layer == 0}
    class.lit={player.is_sounding(use.notes)}
    class.pointed={pointing.pointed_uses.any(other => other.first == use.first)}
    is_tab_stop={folding.is_folded or folding.shows_phrases}
    aria-label={words.use_name(study.tune, use)}
  >
    <rect
      x={@span.left}
      y={strip_top}
      width={@span.width()}
      height={strip_height}
      rx="5"
      stroke-width={min(2.0, @span.width() / 4.0)}
    />
    // A phrase always has its name, though it may take a zoom to read it.
    if @room >= 1.0 or folding.shows_phrases {
      share = min(@room, 1.0)
      <text
        x={@span.left + @span.width() / 2.0}
        y={strip_top + 12.0 + 5.0 * share}
        font-size={16.0 * share}
      >
        {@name}
      </text>
    }
  </Pointable>
}

// A stack or a piece, which is named while it's pointed at, tabbed to or tapped.
view Pointable(target: Target, on.press, children: view(), is_tab_stop: Bool = true, ...g) {
  // A mouse's click gives it the focus too, but that doesn't keep it named.
  var is_clicked = false

  <g
    ...
    role="button"
    tabindex={if is_tab_stop { 0 } else { -1 }}
    on.click={
      if device_of(event).is_click_a_tap { pointing.reach(:focus_or_tap, target) }
      on.press()
    }
    on.keydown.enter={on.press()}
    on.keydown.space.prevent={on.press()}
    on.pointerenter={pointing.reach(device_of(event).means, target)}
    on.pointerleave={pointing.leave(device_of(event).means)}
    on.pointerdown={@is_clicked = not device_of(event).is_click_a_tap}
    on.focus={if not @is_clicked { pointing.reach(:focus_or_tap, target) }}
    on.blur={
      pointing.leave(:focus_or_tap)

      // If it's the window that has lost the focus, this gets it back later.
      if document.has_focus() { @is_clicked = false }
    }
  >
    children()
  </g>
}

fn device_of(event: PointerEvent) -> Device {
  if event.touch { :finger } else if event.pen { :pen } else { :mouse }
}

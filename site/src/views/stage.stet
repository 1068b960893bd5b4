// The picture of the tune.
import extra/zoomable { Zoomable }
import ../folding
import ../kit_layout
import ../layout { Layout }
import ../study
import ./arches { Arches }
import ./kit_view { Cards, Strip }
import ./roll

// The picture is laid out at about the size that it's shown, so that a phone can read its labels.
var window_width = Window.size().0
live frame = Layout(study.tune, F64((@window_width - 40).clamp(420, 1240)))

task follow_window {
  loop {
    await Window.wait_for(["resize"])
    @window_width = Window.size().0
  }
}

pub view Stage() {
  live cards = kit_layout.cards(folding.kit, @frame.width)
  live openness = max(1.0 - 2.5 * folding.progress, 0.0)

  <Zoomable label="The tune and its arches">
    <svg class="picture" viewBox="0 0 {@frame.width} {layout.height}">
      if @openness > 0.0 {
        <g opacity={@openness} class.leaving={folding.is_folded}>
          <roll.Bars frame={@frame}/>
          <Arches frame={@frame}/>
          <roll.Ends frame={@frame}/>
          <roll.PointedPieces frame={@frame}/>
          <roll.Seeker frame={@frame}/>
        </g>
      }
      if folding.progress > 0.0 {
        <g class.leaving={not folding.is_folded}><Cards cards={@cards}/></g>
      }
      if study.tune.notes.is_empty() {
        <text class="invitation" x={@frame.width / 2.0} y="160">
          "Type a phrase twice, and an arch will rise."
        </text>
      }
      <Strip frame={@frame}/>
      <roll.Playheads frame={@frame}/>
      <roll.Notes frame={@frame} cards={@cards}/>
    </svg>
  </Zoomable>
}

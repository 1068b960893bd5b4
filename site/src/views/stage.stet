// The picture of the tune.
import extra/zoomable { Zoomable }
import ../layout { Layout }
import ../study
import ./arches { Arches }
import ./roll { Bars, Ends, Notes, Playheads }

// The picture is laid out at about the size that it's shown, so that a phone can read its labels.
var window_width = Window.size().0
live frame = Layout(study.tune, F64((@window_width - 40).clamp(420, 1240)))

task follow_window {
  loop {
    await Window.wait_for(["resize"])
    @window_width = Window.size().0
  }
}

pub view Stage() {
  <Zoomable label="The tune and its arches">
    <svg class="picture" viewBox="0 0 {@frame.width} {layout.height}">
      <Bars frame={@frame}/>
      <Arches frame={@frame}/>
      <Ends frame={@frame}/>
      <Playheads frame={@frame}/>
      <Notes frame={@frame}/>
    </svg>
  </Zoomable>
}

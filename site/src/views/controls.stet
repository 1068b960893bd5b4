// The row of buttons above the picture.
import icons { Icon }
import ../player
import ../sheet
import ../study

pub view Controls() {
  live is_empty = study.tune.notes.is_empty()

  <div class="controls">
    <button class="primary play" disabled={@is_empty} on.click={player.toggle_tune()}>
      if player.is_playing_tune {
        <Icon name={icons.pause}/>"Pause"
      } else {
        <Icon name={icons.play}/>"Play"
      }
    </button>
    <button
      class="ghost icon"
      aria-label="Back to the start"
      disabled={@is_empty}
      on.click={player.seek(0)}
    >
      <Icon name={icons.skip_back}/>
    </button>
    <label class="tempo">
      <span>"♩ = {study.sheet.tempo}"</span>
      <input
        type="range"
        aria-label="Tempo"
        min={sheet.slowest}
        max={sheet.fastest}
        value={study.sheet.tempo}
        on.input={study.set_tempo(value)}
      />
    </label>
  </div>
}

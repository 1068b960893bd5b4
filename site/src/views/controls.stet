// The row of buttons above the picture.
import icons { Icon }
import ../folding
import ../library
import ../player
import ../sheet
import ../study
import ../switches { Grain }
import ../words { Kind }

pub view Controls() {
  live is_empty = study.tune.notes.is_empty()

  <div class="controls">
    <button
      class="primary play"
      data-tip="Play or pause"
      data-tip-keys="P"
      disabled={@is_empty}
      on.click={player.toggle_tune()}
    >
      if player.is_playing_tune {
        <Icon name={icons.pause}/>"Pause"
      } else {
        <Icon name={icons.play}/>"Play"
      }
    </button>
    <button
      class="ghost icon"
      aria-label="Back to the start"
      data-tip="Back to the start. The comma and period keys move a note at a time."
      disabled={@is_empty}
      on.click={player.seek(0)}
    >
      <Icon name={icons.skip_back}/>
    </button>
    <label class="tempo">
      <span>"♩ = {library.sheet.tempo}"</span>
      <input
        type="range"
        aria-label="Tempo"
        min={sheet.slowest}
        max={sheet.fastest}
        value={library.sheet.tempo}
        on.input={library.set_tempo(value)}
      />
    </label>
    <Legend/>
    if study.findings.form is not none { <GrainSwitch/> }
    <button
      class="fold"
      data-tip="Stack the phrases into a kit, or lay them out again"
      data-tip-keys="F"
      disabled={@is_empty and not folding.is_folded}
      on.click={folding.toggle()}
    >
      if folding.is_folded {
        <Icon name={icons.unfold_horizontal}/>"Unfold"
      } else {
        <Icon name={icons.layers}/>"Fold"
      }
    </button>
  </div>
}

view GrainSwitch() {
  <div class="segmented grain" role="group" aria-label="What the strip and the kit show">
    for grain in Grain.all {
      <button aria-pressed={switches.grain == grain} on.click={switches.set_grain(grain)}>
        {grain.label}
      </button>
    }
  </div>
}

// Says what each color means, and hides or shows its arches.
view Legend() {
  <div class="legend" role="group" aria-label="Kinds of arch to show">
    for kind in Kind.all {
      <button
        class="ghost small kind-{kind.name}"
        aria-pressed={not switches.hidden_kinds.has(kind)}
        on.click={switches.toggle_kind(kind)}
      >
        <span class="swatch"></span>
        "{kind.label} "
        <span class="muted">
          "{study.findings.echoes.count(echo => words.kind_of(echo.change) == kind)}"
        </span>
      </button>
    }
  </div>
}

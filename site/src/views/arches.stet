// The arches in the picture's sky.
import ../layout { Layout }
import ../music/echo { Echo }
import ../player
import ../pointing
import ../study
import ../switches
import ../words { Kind }

pub view Arches(frame: Layout) {
  // Broad and tall arches go behind, so that the others can still be clicked.
  live back_to_front =
    switches.shown_echoes.sorted_by(echo => (-echo.size, echo.first - echo.second))

  <defs>
    for kind in Kind.all {
      <linearGradient id="glow-{kind.name}" class="kind-{kind.name}" x2="0" y2="1">
        <stop offset="0" stop-opacity="0.25"/>
        <stop offset="1"/>
      </linearGradient>
    }
  </defs>
  <g class="arches" class.dimmed={pointing.is_sky_dimmed}>
    for echo in @back_to_front key (echo.first, echo.second) {
      <EchoArch frame={frame} echo={echo}/>
    }
  </g>
  if player.is_playing_tune and player.playheads.first() is some(tick) {
    <g class="sparks">
      for echo in switches.shown_echoes key (echo.first, echo.second) {
        <Spark frame={frame} echo={echo} tick={tick}/>
      }
    </g>
  }
}

// Tab passes over the arches, since the table has a button for each.
view EchoArch(frame: Layout, echo: Echo) {
  live arch = frame.arch(study.tune.notes, echo)
  live emphasis = pointing.emphasis_of(echo)

  <path
    class="arch kind-{words.kind_of(echo.change).name}"
    class.lit={player.is_lit(echo)}
    class.dimmed={@emphasis == :outside_phrase}
    class.featured={@emphasis == :featured}
    d={@arch.path()}
    role="button"
    tabindex="-1"
    aria-label={words.echo_name(study.tune, echo)}
    on.click={player.play_together(echo)}
    on.keydown.enter={player.play_together(echo)}
    on.pointerenter={pointing.reach_arch(echo)}
    on.pointerleave={pointing.leave(:over_arch)}
  />
}

// A spark sets out when a phrase is played, and lands just as its echo arrives.
view Spark(frame: Layout, echo: Echo, tick: F64) {
  live arch = frame.arch(study.tune.notes, echo)
  live leaves = F64(study.tune.notes[echo.first].start)
  live lands = F64(study.tune.notes[echo.second].start)

  if @leaves <= tick < @lands {
    (x, y) = @arch.point((tick - @leaves) / (@lands - @leaves))
    <circle class="spark kind-{words.kind_of(echo.change).name}" cx={x} cy={y} r="2"/>
  }
}

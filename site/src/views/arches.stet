// The arches in the picture's sky.
import ../layout { Layout }
import ../music/echo { Echo }
import ../player
import ../study
import ../words

pub view Arches(frame: Layout) {
  // The broadest are drawn first, so that they don't cover the slim ones.
  live echoes = study.findings.echoes.sorted_by(echo => -echo.size)

  <g class="arches" class.dimmed={player.is_playing_tune}>
    for echo in @echoes key (echo.first, echo.second) { <EchoArch frame={frame} echo={echo}/> }
  </g>
  if player.is_playing_tune and player.playheads.first() is some(tick) {
    <g class="sparks">
      for echo in @echoes key (echo.first, echo.second) {
        <Spark frame={frame} echo={echo} tick={tick}/>
      }
    </g>
  }
}

view EchoArch(frame: Layout, echo: Echo) {
  live arch = frame.arch(study.tune.notes, echo)

  <path
    class="arch kind-{words.kind_of(echo.change).name}"
    class.lit={player.is_lit(echo)}
    d={@arch.path()}
    role="img"
    aria-label={words.echo_name(study.tune, echo)}
  />
}

// A spark sets out when a phrase is played, and lands just as its echo arrives.
view Spark(frame: Layout, echo: Echo, tick: F64) {
  live arch = frame.arch(study.tune.notes, echo)
  live leaves = F64(study.tune.notes[echo.first].start)
  live lands = F64(study.tune.notes[echo.second].start)

  if @leaves <= tick < @lands {
    (x, y) = @arch.point((tick - @leaves) / (@lands - @leaves))
    <circle class="spark kind-{words.kind_of(echo.change).name}" cx={x} cy={y} r="2"/>
  }
}

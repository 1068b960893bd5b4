// The arches in the picture's sky.
import ../layout { Layout }
import ../music/echo { Echo }
import ../study
import ../words

pub view Arches(frame: Layout) {
  // The broadest are drawn first, so that they don't cover the slim ones.
  live echoes = study.findings.echoes.sorted_by(echo => -echo.size)

  <g class="arches">
    for echo in @echoes key (echo.first, echo.second) { <EchoArch frame={frame} echo={echo}/> }
  </g>
}

view EchoArch(frame: Layout, echo: Echo) {
  live arch = frame.arch(study.tune.notes, echo)

  <path
    class="arch kind-{words.kind_of(echo.change).name}"
    d={@arch.path()}
    role="img"
    aria-label={words.echo_name(study.tune, echo)}
  />
}

// The line under the picture, which names whatever is pointed at, chosen or lit.
import icons { Icon }
import ../choice
import ../folding
import ../library
import ../music/echo { Echo }
import ../music/usage { Use }
import ../player
import ../pointing
import ../sky
import ../study
import ../switches
import ../words

pub view Caption() {
  <div class="caption" class.marked={study.findings.form is not none}>
    match pointing.named {
      :arch(echo) => <EchoCaption echo={echo}/>
      :pointed_uses => <PieceCaption uses={pointing.pointed_uses}/>
      :kit => <KitCaption/>
      :tune => <p><strong class="headline">{headline()}</strong> <span>{hint()}</span></p>
    }
    if choice.arch is some(echo) and pointing.named == :arch(echo) { <EchoButtons echo={echo}/> }
  </div>
}

fn headline() -> Text {
  notes = study.tune.notes.size.with_noun("note", "notes")
  counts = "{notes}, {study.findings.echoes.size.with_noun("echo", "echoes")}"
  if study.findings.form is some(form) { "{counts}. Form: {words.form_name(form)}" } else { counts }
}

fn hint() -> Text {
  if study.tune.notes.is_empty() { return "Type some notes below, such as C D E C." }
  if study.findings.echoes.is_empty() {
    return "No phrase of {library.sheet.shortest} notes or more has come back yet."
  }

  if switches.shown_echoes.is_empty() {
    return "They’re all hidden. Press a color above to show them."
  }

  if switches.wanted_echoes.size > sky.most_arches {
    return "Only the longest {sky.most_arches} are shown. Raise the shortest echo to thin them out."
  }

  "Each arch joins a phrase to its return. Click one to hear both ends together."
}

view EchoCaption(echo: Echo) {
  phrase = words.note_names(study.tune, echo.first, echo.size)
  answer = words.note_names(study.tune, echo.second, echo.size)

  <p class="kind-{words.kind_of(echo.change).name}">
    <strong>{words.echo_name(study.tune, echo)}</strong>
    <span>"{phrase} → {answer}"</span>
  </p>
}

view EchoButtons(echo: Echo) {
  <div class="row">
    <button on.click={player.play_together(echo)}><Icon name={icons.equal}/>"Together"</button>
    <button on.click={player.play_in_turn(echo)}>
      <Icon name={icons.chevrons_right}/>"In turn"
    </button>
    <button class="ghost icon" aria-label="Let go of this arch" on.click={player.let_go()}>
      <Icon name={icons.x}/>
    </button>
  </div>
}

view KitCaption() {
  parts = folding.kit.parts

  <p>
    <strong>
      "{study.tune.notes.size.with_noun("note", "notes")} folded down to "
      "{folding.kit.kept_size()}, in {parts.size.with_noun("part", "parts")}"
    </strong>
    <span>
      "The strip of letters puts them back together. Click a part or a letter to hear it."
      if parts.any(part => part.opening is not none and not part.own.is_empty()) {
        " A variant’s own notes are " <em class="own">"orange"</em> "."
      }
    </span>
  </p>
}

// Names one piece, or the stack that several share.
view PieceCaption(uses: [Use]) {
  use = uses.first() else return

  <p>
    <strong>
      if uses.size == 1 {
        "{words.use_name(study.tune, use)}"
      } else {
        "{words.stack_summary(uses)}"
      }
    </strong>
    <span>{words.note_names(study.tune, use.first, use.notes.size)}</span>
  </p>
}

// A page that plays a typed melody beneath arches that join its repeated phrases.
import widgets/shortcuts { Command }
import widgets/toasts { ToastList }
import widgets/tooltips { Tooltips }
import ./changeover
import ./folding
import ./player
import ./speaker { Speaker, Synthesizer }
import ./views/caption { Caption }
import ./views/controls { Controls }
import ./views/echo_list { EchoList }
import ./views/editor { Editor }
import ./views/stage { Stage }
import ./views/tune_menu { TuneMenu }

with Speaker = Synthesizer {}

type Shortcut = play | back | forward | fold | let_go

// Space isn't one of these, since it belongs to whichever control has the focus.
const commands = [
  Command { id: Shortcut.play, label: "Play or pause", keys: "p" },
  Command { id: Shortcut.back, label: "Back a note", keys: "," },
  Command { id: Shortcut.forward, label: "Forward a note", keys: "." },
  Command { id: Shortcut.fold, label: "Fold or unfold", keys: "f" },
  Command { id: Shortcut.let_go, label: "Stop", keys: "escape" },
]

fn run(shortcut: Shortcut) {
  match shortcut {
    :play => player.toggle_tune()
    :back => player.step_back()
    :forward => player.step_forward()
    :fold => folding.toggle()
    :let_go => player.let_go()
  }
}

view Page() {
  var listener = shortcuts.Listener()

  <main
    class="dark"
    on.keydown={if @listener.press(event, commands) is some(shortcut) { run(shortcut) }}
  >
    <header class="masthead">
      <h1>"Arches Over a Tune"</h1>
      <p>"Type a melody, and see where it repeats itself."</p>
      <div class="row"><TuneMenu/></div>
    </header>
    <section class="theater"><Controls/><Stage/><Caption/></section>
    <div class="desk">
      <Editor key={changeover.editor_key}/>
      <EchoList/>
    </div>
    <ToastList/>
    <Tooltips/>
  </main>
}

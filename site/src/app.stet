// A page that plays a typed melody beneath arches that join its repeated phrases.
import widgets/toasts { ToastList }
import ./speaker { Speaker, Synthesizer }
import ./views/caption { Caption }
import ./views/controls { Controls }
import ./views/echo_list { EchoList }
import ./views/editor { Editor }
import ./views/stage { Stage }
import ./views/tune_menu { TuneMenu }

with Speaker = Synthesizer {}

view Page() {
  <main class="dark">
    <header class="masthead">
      <h1>"Arches Over a Tune"</h1>
      <p>"Type a melody, and see where it repeats itself."</p>
      <div class="row"><TuneMenu/></div>
    </header>
    <section class="theater"><Controls/><Stage/><Caption/></section>
    <div class="desk"><Editor/><EchoList/></div>
    <ToastList/>
  </main>
}

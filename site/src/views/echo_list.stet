// What counts as an echo.
import ../music/scale { Scale }
import ../sheet
import ../study

pub view EchoList() {
  <section class="stack">
    <h2>"The echoes"</h2>
    <Settings/>
  </section>
}

view Settings() {
  <div class="settings">
    <label>
      <span>"Shortest phrase: {study.sheet.shortest} notes"</span>
      <input
        type="range"
        aria-label="Shortest phrase"
        min={sheet.least_shortest}
        max={sheet.most_shortest}
        value={study.sheet.shortest}
        on.input={study.set_shortest(value)}
      />
    </label>
    <label>
      "Scale"
      <select value={study.sheet.scale} on.change={study.set_scale(value)}>
        <option value="">"{study.guessed_scale.label} (guessed)"</option>
        for scale in Scale.all { <option value={scale.name}>{scale.label}</option> }
      </select>
    </label>
  </div>
}

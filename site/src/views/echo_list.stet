// The arches as a table, which a keyboard or a screen reader can use, and what counts as an echo.
import fields { Fields }
import extra/data_table
import ../choice
import ../library
import ../music/echo { Echo }
import ../music/scale { Scale }
import ../player
import ../pointing
import ../sheet
import ../study
import ../switches
import ../words

pub view EchoList() {
  <section class="stack">
    <h2>"The echoes"</h2>
    <Settings/>
    <EchoTable/>
  </section>
}

view Settings() {
  <div class="settings">
    <label>
      <span>"Shortest echo: {library.sheet.shortest} notes"</span>
      <input
        type="range"
        aria-label="Shortest echo"
        min={sheet.least_shortest}
        max={sheet.most_shortest}
        value={library.sheet.shortest}
        on.input={library.set_shortest(value)}
      />
    </label>
    <label>
      "Scale"
      <select value={library.sheet.scale} on.change={library.set_scale(value)}>
        <option value="">"{study.guessed_scale.label} (guessed)"</option>
        for scale in Scale.all { <option value={scale.name}>{scale.label}</option> }
      </select>
    </label>
  </div>
}

// The table sorts by these fields. No two echoes have the same `first` and `second`.
pub data Row { change: Text, first: Int, second: Int, size: Int }
pub Row is Fields

fn row_of(echo: Echo) -> Row {
  change = words.capitalized(words.change_name(echo.change))
  Row { change, first: echo.first, second: echo.second, size: echo.size }
}

fn echo_of(row: Row) -> Echo? {
  switches.shown_echoes.first_where(echo => echo.first == row.first and echo.second == row.second)
}

view EchoTable() {
  live columns = [
    data_table.column("change", "How it returns", cell_class: "wrap"),
    data_table.column("first", "Phrase", width: 108, cell_class: "wrap"),
    data_table.column("second", "Echo", width: 108, cell_class: "wrap"),
    data_table.column("size", "Length", width: 92, cell_class: "wrap"),
  ]
  live rows = switches.shown_echoes.map(row_of)
  live table = data_table.table(@rows, row => "{row.first}-{row.second}", @columns, is_paged: false)

  <data_table.Table
    table={@table}
    label="Echoes"
    empty="There are no arches to list."
    style.max-height="22rem"
  >
    view row(index, row) {
      <data_table.TableRow
        table={@table}
        index={index}
        row={row}
        cell={Cell}
        on.pointerenter={
          if not event.touch and echo_of(row.record) is some(echo) { pointing.reach_arch(echo) }
        }
        on.pointerleave={pointing.leave(:over_arch)}
      />
    }
  </data_table.Table>
}

view Cell(row: Row, field: Text) {
  echo = echo_of(row) else return

  match field {
    "first" => "{words.place(study.tune, echo.first, echo.size)}"
    "second" => "{words.place(study.tune, echo.second, echo.size)}"
    "size" => "{echo.size} notes"
    else => <button
      class="plain row-link hear kind-{words.kind_of(echo.change).name}"
      aria-label="Hear {words.echo_name(study.tune, echo)}"
      aria-current={choice.arch == echo}
      on.click={player.play_together(echo)}
    >
      <span class="swatch"></span>
      {row.change}
    </button>
  }
}

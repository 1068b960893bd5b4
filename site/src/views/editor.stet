// Where the tune is typed.
import extra/code_view { CodeField, Mark }
import ../library
import ../music/score { Token }
import ../study

const most_problems_listed = 3

pub view Editor() {
  var draft = library.sheet.text

  live problems = study.tune.problems

  <section class="editor stack">
    <header>
      <h2>"The notes"</h2>
      <input
        aria-label="Title"
        placeholder="Give it a title"
        value={library.sheet.title}
        on.input={library.set_title(value)}
      />
    </header>
    <CodeField
      id="notes"
      aria-label="Notes"
      aria-describedby="problems"
      placeholder="C4/4 D E C | C D E C | E F G/2 | E/4 F G/2"
      value={edit @draft}
      marks={@problems.map(problem => mark(problem.token))}
      on.input={library.set_text(value)}
    />
    <ul id="problems" aria-live="polite">
      for index, problem in @problems[..min(@problems.size, most_problems_listed)] key index {
        <li>
          "Line {problem.token.line}, "
          <code>{problem.token.text}</code>
          ": {problem.mistake.advice}"
        </li>
      }
      if @problems.size > most_problems_listed {
        <li>"And {@problems.size - most_problems_listed} more."</li>
      }
    </ul>
    <Guide/>
  </section>
}

fn mark(token: Token) -> Mark {
  Mark { line: token.line, start: token.column, end: token.column + token.text.size }
}

view Guide() {
  <dl class="guide">
    <div><dt>"C4 F#5 Bb3"</dt><dd>"A name and an octave. C4 is middle C."</dd></div>
    <div><dt>"/2 /4 /8 /16"</dt><dd>"A half, quarter, eighth or sixteenth."</dd></div>
    <div><dt>"G4/8 A B"</dt><dd>"Octave and length carry on. Sharps and flats don’t."</dd></div>
    <div><dt>"/4. /8t"</dt><dd>"A dotted note, and one of a triplet."</dd></div>
    <div><dt>"R/4"</dt><dd>"A rest."</dd></div>
    <div><dt>"C~ | C"</dt><dd>"A tie, over a bar line."</dd></div>
    <div><dt>"C D ; E F"</dt><dd>"A semicolon ends a phrase. Mark them to see the form."</dd></div>
  </dl>
}

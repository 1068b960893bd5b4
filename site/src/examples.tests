import test_tabs { css, open_tab, wait }
import ./analysis { Analysis, describe }
import ./fixtures { SilentSpeaker, attributes, caption, fold, last_played, pick }
import ./music/musician
import ./music/scale
import ./music/score { Score }
import ./speaker { Speaker }

with test_tabs, Speaker = SilentSpeaker {}

test "the minuet has its form, and folds into five stacks" {
  set_time_limit(120s)
  tab = open_tab("/")
  expect caption(tab) == "126 notes, 22 echoes. Form: a b a b′ c d e d′"
  expect attributes(tab, ".piece", "aria-label") == [
    "Bars 1–4: part a, the original",
    "Bars 5–8: part b, the original",
    "Bars 9–12: part a, the same",
    "Bars 13–16: part b′, the first 10 notes of b, the same, then 6 of its own",
    "Bars 17–20: part c, the original",
    "Bars 21–24: part d, the original",
    "Bars 25–28: part e, the original",
    "Bars 29–32: part d′, the first 9 notes of d, 7 semitones lower, then 5 of its own",
  ]

  tab.hover("Bars 17–20: part c, the original")
  expect attributes(tab, ".arch:not(.dimmed)", "aria-label")
    == ["Bars 17–18 to bars 28–29: 1 octave lower"]

  fold(tab)
  expect tab.texts(css(".part .letter")) == ["a", "b", "c", "d", "e"]
  expect caption(tab) == "126 notes folded down to 91, in 7 parts"
  tab.click("Figures")
  expect caption(tab) == "126 notes folded down to 76, in 10 parts"

  tab.click("Unfold")
  tab.type("Shortest echo", "16")
  expect caption(tab) == "126 notes, 1 echo. Form: a b a b′ c d e d′"
}

test "the Ode to Joy ends with a return of its variant" {
  tab = open_tab("/")
  pick(tab, "Ode to Joy")
  expect caption(tab) == "62 notes, 8 echoes. Form: a a′ b a′"
  expect tab.is_visible("Bars 5–8: part a′, the first 12 notes of a, the same, then 3 of its own")
  tab.click("Bars 13–16: part a′, the same")
  wait(100ms)
  expect last_played().map(tone => tone.0)
    == [64, 64, 65, 67, 67, 65, 64, 62, 60, 60, 62, 64, 62, 60, 60]
  tab.click("Fold")
  expect caption(tab) == "62 notes folded down to 35, in 3 parts"
}

test "Frère Jacques says everything twice, and the Invention and the waltz have no form" {
  tab = open_tab("/")
  pick(tab, "Frère Jacques")
  expect caption(tab) == "32 notes, 13 echoes. Form: a a b b c c d d"
  expect tab.is_visible("Figures")
  for title in ["Bach’s Invention No. 1", "Looking-Glass Waltz"] {
    pick(tab, title)
    expect not caption(tab).contains("Form") and not tab.is_visible("Figures")
  }
}

test "each example has its number of arches, and these are the ones whose ends touch" {
  (index, count, touching) = each(
    (0, 22, "16+5 48+5 53+5"),
    (1, 14, "24+8 32+8"),
    (2, 15, "0+7 7+7 22+7"),
    (3, 8, "1+5 16+5 32+5 48+5"),
    (4, 13, "0+4 8+3 14+6 26+3"),
  )

  example = all[index]
  read = score.read(example.text)
  found = Analysis(read, scale.guess(read.notes), example.shortest)
  expect found.echoes.size == count and analysis.touching(found).join(" ") == touching
}

test "no example is guessed to be in a harmonic minor, though the waltz has a G♯" {
  expect all.map(example => scale.guess(score.read(example.text).notes)) == [:g, :c, :c, :c, :f]
}

test "three examples are marked, every few bars, and keep their notes and their arches" {
  (index, bars) = each((0, 4), (3, 4), (4, 1))
  example = all[index]
  (read, without_marks) = (score.read(example.text), example.text.replace(";", ""))
  expect Score { ..read, marks: [] } == score.read(without_marks)
  expect read.marks.map(mark => read.notes[mark].start)
    == List.filled_by(read.bar_lines.size / bars - 1, i => read.bar_lines[(i + 1) * bars - 1])
  expect describe(example.text, example.shortest) == describe(without_marks, example.shortest)
}

test "the examples have no mistakes, and their bars are all full" {
  for example in all {
    read = score.read(example.text)
    expect read.problems == []
    for index, line in read.bar_lines { expect line == (index + 1) * read.bar_lines[0] }
  }
}

test "the examples get the musician's arches" {
  read = score.read(all[each(0..all.size)].text)
  key = scale.guess(read.notes)
  expect Analysis(read, key, 3).echoes == musician.arches(read.notes, key, 3, marks: read.marks)
}

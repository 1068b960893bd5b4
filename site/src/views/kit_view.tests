import test_tabs { BrowserTab, css, open_tab, wait }
import ../fixtures {
  SilentSpeaker, arches, attributes, caption, copied_link, fold, last_played, last_tones, numbers,
  open_tune, varied_tune,
}
import ../speaker { Speaker }

with test_tabs, Speaker = SilentSpeaker {}

const names = css(".piece text")

const original = "Notes 1–6: part a, the original"
const variant = "Notes 7–11: part a′, the first 4 notes of a, the same, then 1 of its own"
const fragment = "Notes 12–15: part a′′, the first 4 notes of a, upside down in the scale, starting 1 octave higher, twice as fast"
const variant_again = "Notes 16–20: part a′, 1 scale step higher, twice as slow"

fn form(tab: BrowserTab) -> Text? { caption(tab).cut_text(". Form: ").1.map(text => "{text}") }

test "the strip names each phrase, and plays the whole of it" {
  tab = open_tune(varied_tune)
  expect form(tab) == "a a′ a′′ a′" and tab.texts(names) == ["a", "a′", "a′′", "a′"]
  expect attributes(tab, ".piece", "aria-label") == [original, variant, fragment, variant_again]
  expect attributes(tab, ".piece.kind-mirrored", "aria-label") == [fragment]
  tab.click(variant)
  wait(100ms)
  expect last_played() == [(60, 0.0), (64, 0.5), (62, 1.0), (67, 1.5), (69, 2.0)]
  expect caption(tab) == variant
}

test "a longer opening beats a plainer one, and of equal ones the plainest wins" {
  tab = open_tune("C4/4 C C C D E A ; G G G G F Eb B ; G G G G B C5")
  expect attributes(tab, ".piece", "aria-label")[1..] == [
    "Notes 8–14: part a′, the first 6 notes of a, upside down, starting 7 semitones higher, then 1 of its own",
    "Notes 15–20: part a′′, the first 4 notes of a, 7 semitones higher, then 2 of its own",
  ]

  expect arches(tab).size == 3
  fold(tab)
  expect caption(tab) == "20 notes folded down to 10, in 3 parts"
}

test "the form follows the typing" {
  tab = open_tune("C4/4 E D G F A G B C5 A4 F C ; C E D G E/2")
  expect form(tab) == "a a′"
  tab.type("Notes", "C4/4 E D G F A G B C5 A4 F C D ; C E D G E/2")
  expect form(tab) == "a b"
  tab.type("Notes", "; C4/4 E D G~;G;; R C5 E D G/2 ;")
  expect caption(tab) == "8 notes, 1 echo. Form: a a" and tab.is_visible("Figures")
  expect tab.count(css("#problems li")) == 0
  tab.type("Notes", "C4/4 E D G | C E D G ;")
  expect caption(tab) == "8 notes, 1 echo" and not tab.is_visible("Figures")
}

const birthday = "G4/8. G/16 | A/4 G C5 | B4/2 ; G/8. G/16 | A/4 G D5 | C/2 ; G4/8. G/16 | G5/4 E C | B4 A ; F5/8. F/16 | E/4 C D | C/2"

test "Happy Birthday has its form, by its link and after a reload too" {
  tab = open_tune(birthday)
  expect form(tab) == "a a′ b c"
  expect attributes(tab, ".piece", "aria-label").map(label => label.cut(':').0)
    == ["Bars 0–2", "Bars 2–4", "Bars 4–6", "Bars 6–8"]
  link = copied_link(tab)
  expect form(open_tab(link, browser: "friend")) == "a a′ b c"
  tab.reload()
  expect form(tab) == "a a′ b c"
}

test "variants fold onto their original's stack, and only their own notes are counted" {
  tab = open_tune(varied_tune)
  fold(tab)
  stack = "Part a: 6 notes, used 1 time, and 2 variants, used 3 times"
  expect caption(tab) == "20 notes folded down to 7, in 3 parts"
  expect attributes(tab, ".part", "aria-label") == [stack]
  expect tab.texts(css(".part text")) == ["a", "×4"]

  // Each layer is lifted by 5.
  (xs, ys) = (numbers(tab, ".note", "x"), numbers(tab, ".note", "y"))
  expect xs[6..11] == xs[..5] and xs[11..15] == xs[..4] and xs[15..] == xs[..5]
  expect ys[6..10] == ys[..4].map(y => y - 5.0) and ys[11..15] == ys[..4].map(y => y - 10.0)
  expect ys[15..] == ys[6..11].map(y => y - 10.0)
  expect ys[10] < ys[9] < ys[4]

  tab.click(stack)
  wait(100ms)
  expect last_played().map(tone => tone.0) == [60, 64, 62, 67, 65, 60]
  expect caption(tab) == stack and tab.count(css(".piece.pointed")) == 4
}

test "a variant's own notes stand out, on a thread from the last note that it shares" {
  tab = open_tune(varied_tune)
  fold(tab)
  ys = numbers(tab, ".note", "y")
  expect numbers(tab, ".note.own", "y") == [ys[10], ys[19]]
  expect attributes(tab, ".branch", "points").map(points => points.split(' ').list().size) == [2, 1]
  expect tab.has_text(css(".caption"), "A variant’s own notes are orange.")
  tab.click("Figures")
  expect tab.count(css(".own, .branch")) == 0
}

test "a marked tune's notes are drawn where they were unmarked, after a fold too" {
  tab = open_tune(varied_tune.replace(";", ""))
  before = ["x", "y", "width"].map(name => numbers(tab, ".note", name))
  tab.type("Notes", varied_tune)
  fold(tab)
  tab.click("Unfold")
  expect ["x", "y", "width"].map(name => numbers(tab, ".note", name)) == before
}

test "the folded kit follows the typing, as variants and letters come and go" {
  tab = open_tune("C4 D ; {varied_tune} ; C4/4 D/2")
  fold(tab)
  for (text, letters, folded) in [
    (varied_tune, "a", "20 notes folded down to 7, in 3 parts"),
    ("C E D G F C ; C E D G", "a", "10 notes folded down to 6, in 2 parts"),
    ("C E D G F C ; C E D", "a b", "9 notes folded down to 9, in 2 parts"),
    ("C E D G ; C E D G A B", "a", "10 notes folded down to 6, in 2 parts"),
    ("C ;", "a", "1 note folded down to 1, in 1 part"),
  ] {
    tab.type("Notes", text)
    expect tab.texts(css(".part .letter")).join(" ") == letters and caption(tab) == folded
  }
}

test "a marked tune is played just as it is without its marks" {
  tab = open_tune(varied_tune.replace(";", ""))
  tab.click("Play")
  unmarked = last_tones()
  tab.type("Notes", varied_tune)
  tab.click("Play")
  expect Speaker.play.calls.size == 2 and last_tones() == unmarked and unmarked.size == 20
}

// Each has 400 notes. They have the most phrases, the most primes and about the most letters.
fn crowded_tunes() -> List<Text> {
  (keys, lengths) =
    (["C", "D", "E", "F", "G", "A", "B"], ["1", "2", "2.", "4.", "8", "8.", "16", "8t"])
  ending = List.filled_by(200, i => "{keys[i % 7]}{4 + i / 7 % 4}/{lengths[i / 28]}")
  [
    "C ; ".repeat(400),
    ending[..80].map(last => "C4/4 E D G {last}").join(";"),
    ending.map(last => "C4/4 {last}").join(";"),
  ]
}

test "long forms and names stay in their places, even on a phone" {
  set_time_limit(3m)
  (index, phrases) = each((0, 400), (1, 80), (2, 200))
  tab = open_tab("/")
  tab.click("New tune")
  tab.type("Shortest echo", "16")
  tab.paste("Notes", crowded_tunes()[index])
  expect tab.count(names) == phrases and form(tab) == tab.texts(names).join(" ")
  for width in [1280, 700, 360] {
    tab.resize(width, 800)
    tab.hover("Play")
    (name, piece) = (
      tab.bounding_box(css(".piece:last-child text")),
      tab.bounding_box(css(".piece:last-child rect")),
    )

    // Chromium rounds a letter's box out to a whole pixel on each side.
    expect name.width <= piece.width + 2.0
    at_rest = tab.bounding_box(css(".caption")).height
    expect at_rest == if width == 1280 { 88.0 } else { 124.0 }
    expect not tab.overflows_horizontally(
      css("html, .theater, .controls, .caption, .caption strong")
    )
    expect tab.bounding_box("Tempo").width >= 80.0
    tab.focus(css(".piece:last-child"))
    expect not tab.overflows_horizontally(css("html, .theater, .caption, .caption strong"))
    tab.focus("Play")
  }
}

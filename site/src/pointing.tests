// What the caption names and what's dimmed, as the pointer, the focus and a finger come and go.
import json
import random
import test_tabs { BrowserTab, css, open_blank_tab, open_tab, wait }
import ./fixtures {
  SilentSpeaker, a_arch, arches, attributes, caption, caption_detail, click_at, dimmed, fold,
  higher, last_echo, numbers, one_echo, one_echo_headline, open_folded, open_tune, study_tune,
  upside_down,
}
import ./sheet { Sheet }
import ./shelf { Shelf }
import ./speaker { Speaker }

with test_tabs, Speaker = SilentSpeaker {}

const minuet_arch = "Bars 1–6 to bars 9–14: the same"
const first_a = "Bars 1–4: part a, the original"
const b_prime = "Bars 13–16: part b′, the first 10 notes of b, the same, then 6 of its own"
const part_c = "Bars 17–20: part c, the original"
const d_prime = "Bars 29–32: part d′, the first 9 notes of d, 7 semitones lower, then 5 of its own"

fn tab_to(tab: BrowserTab, label: Str) {
  for _ in 0..30 {
    if not tab.is_focused(label) { tab.press("tab") }
  }

  expect tab.is_focused(label)
}

// What each thing shows when it's named.

test "pointing at an arch names it and marks its ends, without a sound" {
  tab = open_tune(study_tune)
  tab.point_at(css(".picture"), 620.0, 20.0)
  expect caption(tab) == upside_down
  expect caption_detail(tab) == "C4 E4 D4 G4 → C5 A♭4 B♭4 F4"
  expect numbers(tab, ".passage", "x") == [20, 740]
  expect numbers(tab, ".passage", "width") == [240, 480]
  tab.hover("Play")
  expect caption(tab) == "12 notes, 3 echoes"
  expect Speaker.play.calls.is_empty()
}

test "while several arches are lit, the caption names the newest" {
  tab = open_tune("C4/8 E D G | D F# E A | B/4 | C4/8 E D G | D F# E A")
  tab.set_frame_rate(10)
  tab.click("Play")
  wait(3.2s)
  expect caption(tab) == "Bars 1–2 to bars 4–5: the same"
  wait(1s)
  expect tab.count(css(".arch.lit")) == 2
  expect caption(tab) == "Bar 4 to bar 5: 2 semitones higher"
}

test "a letter that has the focus says how its part is changed" {
  tab = open_folded()
  tab.focus("Bar 2: part a, 2 semitones higher")
  expect caption(tab) == "Bar 2: part a, 2 semitones higher"
  expect caption_detail(tab) == "D4 F♯4 E4 A4"
}

fn explanation(tab: BrowserTab) -> List<Text> {
  [caption(tab), caption_detail(tab)] + tab.texts(css(".pointed"))
}

test "Tab shows all that the pointer does, for everything in the kit" {
  set_time_limit(120s)
  tab = open_folded()
  at_rest = explanation(tab)
  labels = attributes(tab, ".part", "aria-label") + attributes(tab, ".piece", "aria-label")
  by_pointer = labels.map(label => {
    tab.hover(label)
    explanation(tab)
  })

  expect by_pointer.size == 6 and not by_pointer.has(at_rest)
  tab.hover("Play")
  tab.focus(labels[0])
  for wanted in by_pointer {
    expect explanation(tab) == wanted
    tab.press("tab")
  }

  expect explanation(tab) == at_rest
}

// Which of several is named.

test "a phrase takes the caption from a chosen arch, until the pointer leaves it" {
  tab = open_tab("/")
  tab.set_frame_rate(4)
  click_at(tab, 320.0, 120.0)
  expect caption(tab) == minuet_arch
  tab.hover(b_prime)
  expect caption(tab) == b_prime and tab.count(css(".caption button")) == 0
  tab.hover("Play")
  expect caption(tab) == minuet_arch and tab.is_visible("Together") and tab.is_visible("In turn")
}

test "Tab takes the caption from a clicked arch to each phrase, and goes on to the arch's buttons" {
  tab = open_tune("C4/8 E D G ; | D F# E A | R/2 | C5/4 Ab4 Bb F")
  click_at(tab, 620.0, 20.0)
  for label in attributes(tab, ".piece", "aria-label") {
    tab.press("tab")
    expect caption(tab) == label
  }

  tab.press("tab")
  expect caption(tab) == upside_down
  for _ in 0..3 {
    if not tab.is_focused("Together") { tab.press("tab") }
  }

  expect tab.is_focused("Together")
}

test "a piece takes the caption from a chosen arch, but not from another that's under the pointer" {
  piece = "Bar 1: part a, the original"
  tab = open_tune(study_tune)
  tab.click("Hear {higher}")
  tab.hover(piece)
  expect caption(tab) == piece
  expect caption_detail(tab) == "C4 E4 D4 G4"
  tab.focus(piece)
  tab.hover("Hear {upside_down}")
  expect caption(tab) == upside_down
}

test "a phrase that's tabbed to has the caption again once the pointer has crossed another" {
  set_time_limit(120s)
  tab = open_tab("/")
  tab.set_frame_rate(4)
  click_at(tab, 320.0, 120.0)
  tab.hover("Play")
  expect caption(tab) == minuet_arch
  tab_to(tab, b_prime)
  without_b_prime = dimmed(tab)
  expect not without_b_prime.is_empty() and not without_b_prime.has(minuet_arch)
  tab.hover(first_a)
  expect caption(tab) == first_a and dimmed(tab) != without_b_prime
  tab.hover("Play")
  expect caption(tab) == b_prime and dimmed(tab) == without_b_prime
}

test "each tap on a phrase names it" {
  set_time_limit(120s)
  tab = open_blank_tab()
  tab.add_touch_screen()
  tab.visit("/")
  tab.set_frame_rate(4)
  tab.finger_down(css(".picture"), 320.0, 120.0)
  tab.finger_up()
  expect caption(tab) == minuet_arch
  for _ in 0..2 {
    tab.tap(b_prime)
    expect caption(tab) == b_prime
  }

  tab.tap(css("h1"))
  expect caption(tab) == minuet_arch
}

test "a phrase keeps the caption as the tune folds, and as the focus leaves another" {
  set_time_limit(120s)
  tab = open_tab("/")
  tab.set_reduced_motion(true)
  tab.set_frame_rate(4)
  tab_to(tab, part_c)
  tab.press("f")
  expect tab.is_visible("Unfold") and caption(tab) == part_c
  tab.click("Unfold")
  tab.click(first_a)
  tab.hover(d_prime)
  tab.press("shift+tab")
  expect tab.count(css(".piece:focus")) == 0 and caption(tab) == d_prime
}

test "a finger's tap on an arch takes the caption from another that the mouse is on" {
  tab = open_tune(study_tune)
  tab.hover("Hear {higher}")
  tab.finger_down(css(".picture"), 620.0, 20.0)
  tab.finger_up()
  expect caption(tab) == upside_down
}

// What's dimmed.

// The study tune, with its second figure in two phrases, and a lone note that's on no arch.
const three_figures = "C4/8 E D G | ; D F# E ; A | R/4 ; B3 | ; C5/4 Ab4 Bb F"

test "pointing at a phrase or tabbing to it dims the arches that have no note in it" {
  set_time_limit(120s)
  tab = open_tune(three_figures)
  labels = attributes(tab, ".piece", "aria-label")
  everything = arches(tab)
  wanted: List<List<Text>> = [[last_echo], [upside_down], [upside_down], everything, [higher]]
  expect labels.size == 5 and everything.size == 3
  for index, label in labels {
    tab.hover(label)
    expect dimmed(tab) == wanted[index]
  }

  tab.hover("Play")
  expect dimmed(tab) == []
  tab.focus(labels[0])
  for others in wanted {
    expect dimmed(tab) == others
    tab.press("tab")
  }

  expect dimmed(tab) == []
  tab.click("Figures")
  tab.hover("Bar 1: part a, the original")
  expect dimmed(tab) == []
}

test "a phrase picks out its arches though another is chosen, or the tune is playing" {
  tab = open_tune(three_figures)
  tab.click("Hear {last_echo}")
  wait(3s)
  tab.hover("Bar 1: part a, the original")
  expect dimmed(tab) == [last_echo] and tab.count(css(".arch.featured")) == 0
  tab.click("Play")
  expect dimmed(tab).size == 3
  tab.hover("Bar 1: part a, the original")
  expect dimmed(tab) == [last_echo]
}

test "the arch under the pointer isn't dimmed by a phrase that has the focus" {
  tab = open_tune(three_figures)
  tab.focus("Bar 1: part a, the original")
  tab.hover("Hear {last_echo}")
  expect attributes(tab, ".arch.featured", "aria-label") == [last_echo]
}

// Any mix of moves, against a model.

// Each has one arch, which has no note in the other letter's phrases.
const pairs = "C4/4 E D G ; C E D G ; A/8 B A F/2 ; A/8 B A F/2"
const b_arch = "Notes 9–12 to notes 13–16: the same"

type Move = point | point_away | tab_to | tab_away | click | tap | tap_away | fold

// The pointer is on one thing, and Tab or a tap holds another. Whichever was reached last is named,
// and a mouse's click holds nothing. Each of `pointer` and `held` has the move at which it was
// reached, and its label. This judges the page, so it shares no code with it.
data Model { pointer: (Int, Text)? = none, held: (Int, Text)? = none, focus: Text? = none }

fn Model.named(self) -> Text? { [@pointer, @held].filter_map(reach => reach).max()?.1 }

fn Model.make(edit self, tab: BrowserTab, move: Move, label: Str, time: Int) {
  if move is :point | :click and @pointer?.1 != label { @pointer = (time, label) }
  match move {
    :point => tab.hover(label)
    :point_away => {
      tab.hover("Play")
      @pointer = none
    }
    :tab_to => {
      tab.focus(label)
      if @focus != label { (@held, @focus) = ((time, label), label) }
    }
    :click => {
      tab.click(label)
      if @focus != label { (@held, @focus) = (none, label) }
    }
    :tap => {
      tab.tap(label)
      (@held, @focus) = ((time, label), label)
    }
    :tab_away | :tap_away => {
      if move == :tab_away { tab.focus("Play") } else { tab.tap(css("h1")) }
      (@held, @focus) = (none, none)
    }
    :fold => {
      // Unfolding takes the stacks away, and might put an arch under the pointer.
      if @pointer is some((_, under)) and is_stack(under) { @make(tab, :point_away, label, time) }
      if @focus is some(focused) and is_stack(focused) { (@held, @focus) = (none, none) }
      tab.press("f")
    }
  }
}

fn is_stack(label: Str) -> Bool { label.starts_with("Part") }

test "after any moves, the caption and the dimming go by what was reached last and is still held" {
  set_time_limit(3m)
  var dice = random.new(each(1, 2, 3)), model = Model {}
  tab = open_tune(pairs)
  tab.set_reduced_motion(true)
  tab.set_frame_rate(4)
  tab.focus("Play")
  for time in 0..80 {
    // It's never a double click, which would zoom.
    wait(1s)
    stacks = attributes(tab, ".part", "aria-label")
    labels = stacks + attributes(tab, ".piece", "aria-label")[1..3]
    model.make(tab, Move.all[dice.below(Move.all.size)], labels[dice.below(labels.size)], time)
    is_folded = tab.is_visible("Unfold")
    at_rest = if is_folded {
      "16 notes folded down to 8, in 2 parts"
    } else {
      "16 notes, 2 echoes. Form: a a b b"
    }

    expect caption(tab) == (model.named() else at_rest)
    expect dimmed(tab) == match model.named() {
      some(label) if not is_folded => [if label.contains("part a") { b_arch } else { a_arch }]
      else => []
    }
  }
}

// Things that go, and come back.

// These are in `one_echo`.
const its_row = "Hear {a_arch}"
const its_b = "Notes 9–12: part b, the original"
const its_stack = "Part b: 4 notes, used 1 time"

fn point_at_arch(tab: BrowserTab) { tab.point_at(css(".picture"), 220.0, 230.0) }

fn delete_notes(tab: BrowserTab) {
  tab.press("ctrl+a")
  tab.press("backspace")
}

test "an arch or a row that comes back after the pointer has left isn't named" {
  tab = open_tune(one_echo)
  tab.focus("Notes")
  if each(true, false) { point_at_arch(tab) } else { tab.hover(its_row) }
  expect caption(tab) == a_arch
  delete_notes(tab)
  tab.point_at(css("html"), 2.0, 400.0)
  tab.press("ctrl+z")
  expect caption(tab) == one_echo_headline
  tab.hover(its_b)
  expect caption(tab) == its_b
}

type Thing = arch | row | phrase | stack
type Exit = deleted | from_another_tab | switched_off

// Takes the thing away, or else brings it back, without the pointer.
fn set_drawn(tab: BrowserTab, thing: Thing, exit: Exit, is_drawn: Bool) {
  match (exit, thing) {
    (:deleted, _) => {
      tab.focus("Notes")
      if is_drawn { tab.press("ctrl+z") } else { delete_notes(tab) }
    }
    (:from_another_tab, _) => {
      saved = Shelf { open: Sheet { text: if is_drawn { one_echo } else { "C ; D" } } }
      tab.store(:local, "shelf", json.encode(saved))
    }
    (_, :arch | :row) => tab.press_in("The same 1", "enter")
    (_, :phrase) => tab.press_in(if is_drawn { "Phrases" } else { "Figures" }, "enter")
    (_, :stack) => tab.press_in(css(".fold"), "enter")
  }

  wait(500ms)
}

test "a chosen arch comes back with its color, but not after a fold" {
  tab = open_tune(one_echo)
  click_at(tab, 220.0, 230.0)
  tab.hover(css("h1"))
  wait(3s)
  tab.click("The same 1")
  expect caption(tab) == one_echo_headline and tab.count(css(".caption button")) == 0
  tab.click("The same 1")
  expect caption(tab) == a_arch and tab.count(css(".caption button")) == 3
  fold(tab)
  tab.click("Unfold")
  expect caption(tab) == one_echo_headline
}

test "whatever goes and comes back is named just if the pointer is on it" {
  set_time_limit(3m)
  thing = Thing.all[each(0..Thing.all.size)]
  tab = open_tune(one_echo)
  tab.set_reduced_motion(true)
  tab.set_frame_rate(4)
  tab.resize(1280, 1400)
  if thing == :stack { fold(tab) }
  at_rest = caption(tab)
  for exit in Exit.all {
    for does_pointer_stay in [false, true] {
      match thing {
        :arch => point_at_arch(tab)
        :row => tab.hover(its_row)
        :phrase => tab.hover(its_b)
        :stack => tab.hover(its_stack)
      }

      name = caption(tab)
      expect name != at_rest
      set_drawn(tab, thing, exit, false)
      if not does_pointer_stay { tab.hover(css("h1")) }
      set_drawn(tab, thing, exit, true)
      expect caption(tab) == if does_pointer_stay { name } else { at_rest }
      tab.hover(css("h1"))
      expect caption(tab) == at_rest
    }
  }
}

test "a phrase or a stack that goes with the focus doesn't come back with the caption" {
  (thing, label) = each((Thing.phrase, its_b), (Thing.stack, its_stack))
  tab = open_tune(one_echo)
  tab.set_reduced_motion(true)
  tab.set_frame_rate(4)
  if thing == :stack { fold(tab) }
  at_rest = caption(tab)
  tab.focus(label)
  expect caption(tab) == its_b
  for is_drawn in [false, true] { set_drawn(tab, thing, :from_another_tab, is_drawn) }
  expect caption(tab) == at_rest
}

test "what stays under the pointer as it changes goes on being named" {
  tab = open_tune("C4/4 E D G F ; C E D G")
  tab.hover(css(".hear"))
  tab.press_in("Notes", "end")
  for key in ["space", "F"] { tab.press(key) }
  expect caption(tab) == "Notes 1–5 to notes 6–10: the same"
  tab.hover(css(".piece:first-child"))
  tab.press_in("Figures", "enter")
  expect caption(tab) == "Notes 1–5: part a, the original"
}

test "an arch that's typed away while it plays is forgotten" {
  tab = open_tune(study_tune)
  click_at(tab, 620.0, 20.0)
  wait(200ms)
  tab.type("Notes", "C D")
  expect caption(tab) == "2 notes, 0 echoes"
  expect caption_detail(tab) == "No phrase of 4 notes or more has come back yet."
  expect tab.count(css(".passage, .playhead")) == 0
}

test "a stack is no longer pointed at once a chosen arch has unfolded it" {
  stack = "Part a: 4 notes, used 3 times"
  tab = open_folded()
  tab.focus("Hear {higher}")
  tab.hover(stack)
  expect caption(tab) == stack
  tab.press("enter")
  expect tab.count(css(".part, .pointed")) == 0
}

test "a stack that's tabbed to as it unfolds has the caption until it's gone" {
  stack = "Part a: 4 notes, used 3 times"
  tab = open_folded()
  tab.set_reduced_motion(false)
  tab.set_frame_rate(4)
  tab.click("Hear {higher}")
  tab.focus(stack)
  expect caption(tab) == stack
  wait(2s)
  expect tab.count(css(".part")) == 0 and caption(tab) == higher
}

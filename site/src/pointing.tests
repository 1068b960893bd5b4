// What the caption names, as the pointer, the focus and a finger come and go.
import test_tabs { BrowserTab, css, open_blank_tab, open_tab }
import ./fixtures { SilentSpeaker, attributes, click_at }
import ./speaker { Speaker }

with test_tabs, Speaker = SilentSpeaker {}

fn caption(tab: BrowserTab) -> Text { tab.texts(css(".caption strong"))[0] }
fn dimmed(tab: BrowserTab) -> List<Text> { attributes(tab, ".arch.dimmed", "aria-label") }

const minuet_arch = "Bars 1–6 to bars 9–14: the same"
const first_a = "Bars 1–4: part a, the original"
const b_prime = "Bars 13–16: part b′, the first 10 notes of b, the same, then 6 of its own"
const part_c = "Bars 17–20: part c, the original"
const d_prime = "Bars 29–32: part d′, the first 9 notes of d, 7 semitones lower, then 5 of its own"

fn tab_to(tab: BrowserTab, label: Str) {
  for _ in 0..30 {
    if not tab.is_focused(label) { tab.press("tab") }
  }

  expect tab.is_focused(label)
}

test "a phrase that's tabbed to has the caption again once the pointer has crossed another" {
  set_time_limit(120s)
  tab = open_tab("/")
  tab.set_frame_rate(4)
  click_at(tab, 320.0, 120.0)
  tab.hover("Play")
  expect caption(tab) == minuet_arch
  tab_to(tab, b_prime)
  without_b_prime = dimmed(tab)
  expect not without_b_prime.is_empty() and not without_b_prime.has(minuet_arch)
  tab.hover(first_a)
  expect caption(tab) == first_a and dimmed(tab) != without_b_prime
  tab.hover("Play")
  expect caption(tab) == b_prime and dimmed(tab) == without_b_prime
}

test "each tap on a phrase names it" {
  set_time_limit(120s)
  tab = open_blank_tab()
  tab.add_touch_screen()
  tab.visit("/")
  tab.set_frame_rate(4)
  tab.finger_down(css(".picture"), 320.0, 120.0)
  tab.finger_up()
  expect caption(tab) == minuet_arch
  for _ in 0..2 {
    tab.tap(b_prime)
    expect caption(tab) == b_prime
  }

  tab.tap(css("h1"))
  expect caption(tab) == minuet_arch
}

test "a phrase keeps the caption as the tune folds, and as the focus leaves another" {
  set_time_limit(120s)
  tab = open_tab("/")
  tab.set_reduced_motion(true)
  tab.set_frame_rate(4)
  tab_to(tab, part_c)
  tab.press("f")
  expect tab.is_visible("Unfold") and caption(tab) == part_c
  tab.click("Unfold")
  tab.click(first_a)
  tab.hover(d_prime)
  tab.press("shift+tab")
  expect tab.count(css(".piece:focus")) == 0 and caption(tab) == d_prime
}

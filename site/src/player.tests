import test_tabs { BrowserTab, css, wait }
import ./fixtures {
  SilentSpeaker, attributes, click_at, higher, last_echo, last_played, last_tones, numbers,
  open_tune, study_tune, upside_down,
}

with test_tabs, Speaker = SilentSpeaker {}

test "Play sounds every note on time, and the tune ends by itself" {
  tab = open_tune(study_tune)
  tab.click("Play")
  wait(4.9s)
  expect last_played().map(tone => tone.0) == [60, 64, 62, 67, 62, 66, 64, 69, 72, 68, 70, 65]
  expect last_played()[6..10].map(tone => tone.1) == [1.5, 1.75, 3.0, 3.5]
  expect tab.is_visible("Pause")
  wait(400ms)
  expect tab.is_visible("Play") and tab.count(css(".playhead, .bookmark, .lit")) == 0
  expect Speaker.play.calls.size == 1
}

test "each arch lights as its echo arrives, and not before" {
  tab = open_tune(study_tune)
  tab.click("Play")
  wait(1s)
  expect tab.count(css(".arch.lit")) == 0 and tab.count(css(".spark")) == 2
  expect numbers(tab, ".note.sounding", "x") == [200]
  expect 279 < numbers(tab, ".spark.kind-moved", "cx")[0] < 319
  wait(200ms)
  expect attributes(tab, ".arch.lit", "aria-label") == [higher]
  expect 275 < numbers(tab, ".playhead", "x1")[0] < 295
  wait(1.3s)
  expect tab.count(css(".arch.lit, .note.sounding")) == 0
  wait(1s)
  expect attributes(tab, ".arch.lit", "aria-label") == [upside_down, last_echo]
}

test "Pause silences the tune, and Play goes on from there" {
  tab = open_tune(study_tune)
  tab.click("Play")
  wait(2.5s)
  tab.click("Pause")
  expect Speaker.hush.calls.size == 1 and tab.count(css(".bookmark")) == 1
  wait(10s)
  tab.click("Play")
  wait(50ms)
  expect last_played().map(tone => tone.0) == [72, 68, 70, 65]
  tab.click("Back to the start")
  wait(50ms)
  expect last_played().size == 12 and tab.is_visible("Pause")
}

test "a click on the roll moves to the note that's there" {
  tab = open_tune(study_tune)
  click_at(tab, 900.0, 380.0)
  expect numbers(tab, ".bookmark", "x1") == [860]
  tab.click("Play")
  wait(50ms)
  expect last_played() == [(68, 0.0), (70, 0.5), (65, 1.0)]
}

test "the keyboard can start the tune at a later note" {
  tab = open_tune("C D E F")
  for key in [".", ".", "p"] { tab.press(key) }
  wait(50ms)
  expect last_played() == [(64, 0.0), (65, 0.5)]
}

test "keys reach every place that a click does, in both directions" {
  set_time_limit(120s)

  // Each eighth is 75 wide, and there are rests at both ends and in the middle.
  tab = open_tune("R/4 C/8 D R E/2~ | E/8 F/4 R")
  var places = List<List<F64>>()
  for eighth in 0..14 {
    click_at(tab, 50.0 + 75.0 * F64(eighth), 380.0)
    place = numbers(tab, ".bookmark", "x1")
    if not places.has(place) { places.push(place) }
  }

  expect places == [[], [170], [245], [395], [770]]
  for (key, indexes) in [(",", [3, 2, 1, 0, 0]), (".", [1, 2, 3, 4, 4])] {
    for index in indexes {
      tab.press(key)
      expect numbers(tab, ".bookmark", "x1") == places[index]
    }
  }
}

test "while the tune plays, keys move from the note that's sounding" {
  tab = open_tune("C D E F")
  tab.press("p")
  wait(1.3s)
  tab.press(",")
  wait(200ms)
  expect last_played().map(tone => tone.0) == [62, 64, 65]
  tab.press(".")
  wait(50ms)
  expect last_played() == [(64, 0.0), (65, 0.5)] and tab.is_visible("Pause")
}

test "a new tempo takes over in the middle of the tune" {
  tab = open_tune(study_tune)
  tab.click("Play")
  wait(2.5s)
  tab.type("Tempo", "60")
  wait(300ms)
  [first, second, _, _] = last_played() else panic("four notes are left")
  expect (second.1 - first.1 - 1.0).abs() < 0.001
}

// Each tone that was last sent to the speaker: its pitch, and its delay and length to the nearest
// quarter of a second.
fn last_timed() -> List<(Int, F64, F64)> {
  last_tones().map(tone => (Int(tone.pitch), roughly(tone.delay_seconds), roughly(tone.seconds)))
}

fn roughly(seconds: F64) -> F64 { (seconds * 4.0).round() / 4.0 }

fn open_slow_tune(text: Str) -> BrowserTab {
  tab = open_tune(text)
  tab.type("Tempo", "60")
  tab
}

test "a held note is struck again after a pause, for what's left of it" {
  tab = open_slow_tune("C/1 D")
  tab.click("Play")
  wait(1.1s)
  tab.click("Pause")
  tab.click("Play")
  expect last_timed() == [(60, 0.0, 3.0), (62, 3.0, 4.0)]
  expect last_played()[0] == (60, 0.0) and numbers(tab, ".note.sounding", "x") == [20]
}

test "a held note is struck again at a new tempo" {
  tab = open_slow_tune("C/1 D")
  tab.click("Play")
  wait(1s)
  tab.type("Tempo", "120")
  wait(200ms)
  expect last_timed() == [(60, 0.0, 1.5), (62, 1.5, 2.0)]
}

test "each end of an arch has its held note struck again at a new tempo" {
  tab = open_slow_tune("C4/2 E D G | C5/1 E D G")
  tab.click(css(".hear"))
  wait(3s)
  tab.type("Tempo", "120")
  wait(200ms)
  expect last_timed()[..3] == [(64, 0.0, 0.5), (62, 0.5, 1.0), (67, 1.5, 1.0)]
  expect last_timed()[3..] == [(72, 0.0, 0.5), (76, 0.5, 2.0), (74, 2.5, 2.0), (79, 4.5, 2.0)]
}

test "a note that has ended isn't struck again after a pause" {
  tab = open_slow_tune("C/4 R/2 D/4")
  tab.click("Play")
  wait(2.1s)
  tab.click("Pause")
  tab.click("Play")
  expect last_timed() == [(62, 1.0, 1.0)]
}

test "changing the notes stops the tune, and an empty one can't be played" {
  tab = open_tune(study_tune)
  tab.click("Play")
  wait(3.5s)
  tab.type("Notes", "")
  wait(50ms)
  expect Speaker.hush.calls.size == 1 and tab.is_disabled("Play")
  expect tab.count(css(".playhead, .bookmark")) == 0
}

test "the picture catches up with the sound after the tab was hidden" {
  tab = open_tune(study_tune)
  tab.click("Play")
  wait(500ms)
  tab.hide()
  wait(3.2s)
  tab.show()
  wait(50ms)
  expect numbers(tab, ".note.sounding", "x") == [860]
}

test "a hidden tab doesn't strike ended notes again when another tab changes the tempo" {
  tab = open_slow_tune("C D E F")
  tab.click("Play")
  wait(500ms)
  tab.hide()
  wait(2s)
  test_tabs.open_tab("/").type("Tempo", "120")
  wait(200ms)
  expect last_timed() == [(64, 0.0, 0.25), (65, 0.25, 0.5)]
}

test "whenever a tab is hidden, the tune keeps its place through each new tempo" {
  set_time_limit(120s)
  tab = open_slow_tune("C/2 D E F")
  other = test_tabs.open_tab("/")
  changes = [(2430ms, "120", (62, 0.0, 0.75)), (1130ms, "60", (64, 0.0, 1.0))]

  // The tune has three stretches, at 60, 120 and 60, and the tab is hidden for a range of them.
  for (from, to) in [(0, 0), (0, 1), (0, 2), (0, 3), (1, 2), (1, 3), (2, 3)] {
    tab.click("Play")
    for index, (time, tempo, held) in changes {
      if from <= index < to { tab.hide() } else { tab.show() }
      wait(time)
      other.type("Tempo", tempo)
      wait(200ms)
      expect last_timed()[0] == held
    }

    if to == 3 { tab.hide() } else { tab.show() }
    wait(1.5s)
    tab.show()
    wait(50ms)
    expect numbers(tab, ".note.sounding", "x") == [920]
    wait(2s)
  }
}

import codec
import test_tabs { BrowserTab, css, open_tab, role }
import ../fixtures { pick }

with test_tabs

fn open_lullaby() -> BrowserTab {
  tab = open_tab("/")
  tab.click("New tune")
  expect tab.is_focused("Notes") and tab.value("Notes") == ""
  tab.type("Notes", "E E G")
  tab.type("Title", "Lullaby")
  tab
}

test "a typed tune outlasts a look at an example, and a reload" {
  tab = open_lullaby()
  pick(tab, "Frère Jacques")
  expect tab.count(css(".note")) == 32 and tab.value("Notes").starts_with("F4/4 G A F")
  tab.reload()
  pick(tab, "Lullaby yours")
  expect tab.count(css(".note")) == 3 and tab.value("Notes") == "E E G"
}

test "a tune that has only a title so far outlasts a look at an example" {
  tab = open_tab("/")
  tab.click("New tune")
  tab.type("Title", "Homework")
  tab.type("Tempo", "80")
  pick(tab, "Frère Jacques")
  pick(tab, "Homework yours")
  expect tab.value("Title") == "Homework" and tab.value("Tempo") == "80"
}

test "an untouched example opens with its own settings" {
  tab = open_tab("/")
  tab.type("Tempo", "80")
  tab.type("Shortest echo", "8")
  tab.type("Scale", "C major / A minor")
  pick(tab, "Frère Jacques")
  pick(tab, "Minuet in G")
  expect ["Tempo", "Shortest echo", "Scale"].map(field => tab.value(field)) == ["132", "5", ""]
}

// Makes three tunes, and opens the second.
fn open_two_of_three() -> BrowserTab {
  tab = open_tab("/")
  for (title, notes) in [("One", "C D"), ("Two", "E F"), ("Three", "G A")] {
    tab.click("New tune")
    tab.type("Title", title)
    tab.type("Notes", notes)
  }

  pick(tab, "Two yours")
  tab
}

// Expects that these, with their titles and notes, are all the typed tunes that there are.
fn expect_kept(tab: BrowserTab, tunes: [(Str, Str)]) {
  tab.click("New tune")
  tab.click("Tunes")
  expect tab.count(role(:menuitem), showing: "yours") == tunes.size
  tab.press("escape")
  for (title, notes) in tunes {
    pick(tab, "{title} yours")
    expect fields(tab) == (title, notes)
  }
}

test "deleting a tune deletes only that tune" {
  set_time_limit(120s)
  tab = open_two_of_three()
  pick(tab, "Delete this tune")
  if each(false, true) { tab.reload() }
  expect_kept(tab, [("One", "C D"), ("Three", "G A")])
}

test "a tab that missed another's change deletes the tune that it shows" {
  tab = open_two_of_three()
  turned_to_three = """
    \{
      "open": \{"title": "Three", "text": "G A"},
      "others": [\{"title": "One", "text": "C D"}, \{"title": "Two", "text": "E F"}]
    }
    """
  tab.store(:local, "shelf", turned_to_three, is_heard: false)
  pick(tab, "Delete this tune")
  expect tab.is_visible("Deleted “Two”")
  expect_kept(tab, [("One", "C D"), ("Three", "G A")])
}

test "undoing a deletion keeps what's been typed since" {
  tab = open_lullaby()
  pick(tab, "Delete this tune")
  expect tab.value("Notes") == ""
  tab.type("Notes", "A B")
  tab.click("Undo")
  expect tab.value("Notes") == "E E G"
  pick(tab, "Untitled yours")
  expect tab.value("Notes") == "A B"
}

test "Ctrl+Z doesn't put one tune's notes into another" {
  tab = open_lullaby()
  tab.click("New tune")
  tab.type("Notes", "A B")
  tab.press("ctrl+a")
  tab.press("backspace")
  pick(tab, "Lullaby yours")
  tab.press_in("Notes", "ctrl+z")
  expect tab.value("Notes") == "E E G"
}

// Every way in which one tune takes another's place.
type Arrival = picked | started | deleted | restored | linked | from_another_tab

// Leaves both a deletion and some typing in each field's history.
fn scribble(tab: BrowserTab) {
  for field in ["Title", "Notes"] {
    for key in ["a", "ctrl+a", "backspace", "b"] { tab.press_in(field, key) }
  }
}

fn fields(tab: BrowserTab) -> (Text, Text) { (tab.value("Title"), tab.value("Notes")) }

test "however a tune arrives, undo and redo reach just what's typed in it afterward" {
  set_time_limit(120s)
  arrival = Arrival.all[each(0..Arrival.all.size)]
  tab = open_lullaby()
  if arrival == :restored { pick(tab, "Delete this tune") } else { tab.click("New tune") }
  scribble(tab)
  match arrival {
    :picked => pick(tab, "Lullaby yours")
    :started => tab.click("New tune")
    :deleted => pick(tab, "Delete this tune")
    :restored => tab.click("Undo")
    :linked => tab.visit("/#" + codec.base64_url(`{"title": "Lullaby", "text": "E E G"}`))
    :from_another_tab => pick(open_tab("/"), "Lullaby yours")
  }

  (title, notes) = if arrival is :started | :deleted { ("", "") } else { ("Lullaby", "E E G") }
  for key in ["ctrl+z", "ctrl+shift+z"] {
    for _ in 0..6 {
      tab.press_in("Notes", key)
      expect fields(tab) == (title, notes)
    }
  }

  tab.press("end")
  tab.press("c")
  expect fields(tab) == (title, "{notes}c")
  tab.press("ctrl+z")
  expect fields(tab) == (title, notes)
}

test "two tabs show the same tune, and neither loses the other's work" {
  first = open_lullaby()
  second = open_tab("/")
  second.click("New tune")
  second.type("Notes", "A B")
  expect first.value("Notes") == "A B"
  pick(first, "Lullaby yours")
  expect second.value("Notes") == "E E G"
  pick(second, "Untitled yours")
  expect first.value("Notes") == "A B"
}

test "a tab that missed another's change shows the new tune as soon as it saves" {
  tab = open_lullaby()
  tab.store(:local, "shelf", `{"open": {"title": "March", "text": "A B"}}`, is_heard: false)
  tab.type("Tempo", "80")
  expect fields(tab) == ("March", "A B")
}

test "a tune is still drawn when it can't be saved" {
  tab = open_lullaby()
  tab.set_storage_full(true)
  tab.type("Notes", "E E G E E G")
  expect tab.count(css(".note")) == 6
}

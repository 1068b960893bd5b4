import test_tabs { BrowserTab, css, open_blank_tab, open_tab, role, wait }
import ./fixtures { arches, copied_link, open_tune, pick, study_tune }
import ./shelf { Shelf }

with test_tabs

test "a link opens the tune for a friend, whose own tune is kept" {
  set_time_limit(120s)
  tab = open_tune(study_tune)
  link = copied_link(tab)

  friend = open_tab("/", browser: "friend")
  friend.click("New tune")
  friend.type("Notes", "A B")
  friend.visit(link)
  expect friend.value("Notes") == study_tune and friend.count(css(".arch")) == 3
  pick(friend, "Untitled yours")
  friend.reload()
  expect friend.value("Notes") == "A B"
  expect open_tab(link, browser: "stranger").value("Notes") == study_tune
}

test "a chosen harmonic minor goes into the link, and outlasts a reload" {
  step_lower = "Bar 1 to bar 2: 1 scale step lower"
  tab = open_tune("E4/4 D# E G# | D C# D F")
  tab.type("Scale", "A harmonic minor")
  link = copied_link(tab)
  friend = open_tab(link, browser: "friend")
  expect friend.value("Scale") == "a_harmonic" and arches(friend) == [step_lower]
  tab.reload()
  expect tab.value("Scale") == "a_harmonic" and arches(tab) == [step_lower]
}

test "a link to an untouched example has its settings, which aren't kept in the menu" {
  tab = open_tab("/")
  tab.type("Tempo", "80")
  friend = open_tab(copied_link(tab), browser: "friend")
  expect friend.value("Title") == "Minuet in G" and friend.value("Tempo") == "80"
  pick(friend, "Ode to Joy")
  pick(friend, "Minuet in G")
  expect friend.value("Tempo") == "132"
  friend.click("Tunes")
  expect friend.count(role(:menuitem)) == 5
}

test "a damaged link says so, and leaves the tune alone" {
  tab = open_tab("/#eyJ0aXRsZSI6")
  expect tab.is_visible("That link has no tune in it. It may have been cut short.")
  expect tab.count(css(".note")) == 126
}

const mine = Sheet { title: "Mine", text: "E E G" }

const linked: List<Sheet> = [
  Sheet { title: "One", text: "C D E", tempo: 61, scale: :g },
  Sheet { title: "Two", text: "G A B", shortest: 5 },
  Sheet { title: "Three", text: "A B C", tempo: 63 },
]

// The page wrote this before it kept track of links.
const old_shelf = `{"open":{"title":"Mine","text":"E E G","tempo":120,"shortest":4},"others":[]}`

fn link_to(sheet: Sheet) -> Text { "/#{codec.base64_url(json.encode(sheet))}" }

fn saved_text(tab: BrowserTab) -> Text { tab.stored(:local, "shelf") else panic("nothing's saved") }

fn expect_kept(tab: BrowserTab, sheets: [Sheet]) {
  saved = json.decode<Shelf>(saved_text(tab))
  expect ([saved.open] + saved.others).sorted_by(sheet => sheet.title)
    == sheets.sorted_by(sheet => sheet.title)
  expect tab.value("Notes") == saved.open.text
}

// A tab hears of saves a moment late, so each may start from any shelf that there has been.
test "whichever saves a link's tab has missed, every tune is kept once" {
  set_time_limit(3m)
  last_saves_seen = [0, each(0, 1), each(0, 1, 2)]
  are_closed_at_once = each(false, true)
  var shelves: List<Text> = [old_shelf], tabs = List<BrowserTab>()
  for index, sheet in linked {
    tab = open_blank_tab()
    tab.store(:local, "shelf", shelves[last_saves_seen[index]], is_heard: false)
    tab.visit(link_to(sheet))
    shelves.push(saved_text(tab))
    if are_closed_at_once { tab.close() } else { tabs.push(tab) }
  }

  if are_closed_at_once { tabs.push(open_tab("/")) }
  wait(1s)
  for tab in tabs { expect_kept(tab, linked + [mine]) }
  expect tabs[0].value("Title") != "Mine"
}

test "a link's tune outlasts any other save that was made without hearing of it" {
  tab = open_tab(link_to(linked[0]))
  wait(each(0s, 10s))
  tab.store(:local, "shelf", old_shelf)
  wait(1s)
  expect_kept(tab, [mine, linked[0]])
}

test "a link that's opened twice at once is kept once" {
  tabs = [open_blank_tab(), open_blank_tab()]
  for tab in tabs {
    tab.store(:local, "shelf", old_shelf, is_heard: false)
    tab.visit(link_to(linked[0]))
  }

  wait(1s)
  for tab in tabs { expect_kept(tab, [mine, linked[0]]) }
}

test "a link's tune doesn't come back once it's edited or deleted, and leaves no copy behind" {
  set_time_limit(120s)
  tab = open_tab(link_to(linked[0]))
  tab.type("Notes", "C")
  tab.visit(link_to(linked[1]))
  pick(tab, "Delete this tune")
  tab.reload()
  wait(2m)
  expect tab.stored_keys(:local) == ["shelf"]
  tab.visit(link_to(linked[2]))
  wait(1s)
  expect_kept(tab, [Sheet { ..linked[0], text: "C" }, linked[2]])
  expect json.decode<Shelf>(saved_text(tab)).links.size == 1
}

test "a link opens when storage is full, and a tune that couldn't be put back goes on waiting" {
  tab = open_tab(link_to(linked[0]))
  tab.store(:local, "shelf", old_shelf)
  tab.set_storage_full(true)
  wait(2m)
  tab.visit(link_to(linked[1]))
  expect tab.value("Title") == "Two"
  tab.set_storage_full(false)
  tab.reload()
  wait(1s)
  expect_kept(tab, [mine, linked[0]])
}

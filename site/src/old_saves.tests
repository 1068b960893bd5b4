// Tunes and links that earlier versions of the page wrote, which have to go on opening.
import json
import test_tabs { open_tab, role }
import ./fixtures { arches, pick }
import ./sheet { Sheet }
import ./shelf { Shelf }

with test_tabs

// The page wrote these two before it had harmonic minors.
const old_shelf = `{"open":{"title":"Chosen","text":"A4/8 B C5 A4/4 | G#4/8 A B G#/4 |","tempo":120,"shortest":4,"scale":"f"},"others":[{"title":"Guessed","text":"A4/8 B C5 A4/4 | G#4/8 A B G#/4 |","tempo":120,"shortest":4}]}`
const old_link = "eyJ0aXRsZSI6IkNob3NlbiIsInRleHQiOiJBNC84IEIgQzUgQTQvNCB8IEcjNC84IEEgQiBHIy80IHwiLCJ0ZW1wbyI6MTIwLCJzaG9ydGVzdCI6NCwic2NhbGUiOiJmIn0"

test "tunes that were saved before keep a chosen scale, and otherwise get the new guess" {
  tab = open_tab("/")
  tab.store(:local, "shelf", old_shelf, is_heard: false)
  tab.reload()
  expect tab.value("Title") == "Chosen" and tab.value("Scale") == "f" and arches(tab) == []
  pick(tab, "Guessed yours")
  expect tab.value("Scale") == "" and arches(tab) == ["Bar 1 to bar 2: 1 scale step lower"]
}

test "a link that was copied before keeps its scale" {
  tab = open_tab("/#{old_link}")
  expect tab.value("Notes") == "A4/8 B C5 A4/4 | G#4/8 A B G#/4 |"
  expect tab.value("Scale") == "f" and arches(tab) == []
}

test "an example that was saved before it had marks opens unmarked, and isn't kept as someone's own" {
  tab = open_tab("/")
  saved = Shelf {
    open: Sheet { title: "Ode to Joy", text: shelf.old_ode, tempo: 132, shortest: 5 },
  }

  tab.store(:local, "shelf", json.encode(saved), is_heard: false)
  tab.reload()
  expect tab.is_visible("62 notes, 8 echoes") and not tab.is_visible("Phrases")
  pick(tab, "Ode to Joy")
  expect tab.is_visible("62 notes, 8 echoes. Form: a a′ b a′") and tab.is_visible("Phrases")
  tab.click("Tunes")
  expect tab.count(role(:menuitem)) == 5
}

import test_tabs { css, open_tab, role }
import ./fixtures { open_tune, study_tune }

with test_tabs

test "a link opens the tune for a friend, whose own tune is kept" {
  tab = open_tune(study_tune)
  tab.click("Copy link")
  (_, some(fragment)) = (tab.copied() else "").cut('#') else panic("no link was copied")

  friend = open_tab("/", browser: "friend")
  friend.click("New tune")
  friend.type("Notes", "A B")
  friend.visit("/#{fragment}")
  expect friend.value("Notes") == study_tune and friend.count(css(".arch")) == 3
  friend.click("Tunes")
  friend.click(role(:menuitem, "Untitled yours"))
  friend.reload()
  expect friend.value("Notes") == "A B"
  expect open_tab("/#{fragment}", browser: "stranger").value("Notes") == study_tune
}

test "a damaged link says so, and leaves the tune alone" {
  tab = open_tab("/#eyJ0aXRsZSI6")
  expect tab.is_visible("That link has no tune in it. It may have been cut short.")
  expect tab.count(css(".note")) == 126
}

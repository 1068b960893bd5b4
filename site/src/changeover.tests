// What's kept, and what starts afresh, when one tune takes another's place.
import json
import test_tabs { BrowserTab, css, open_tab, wait }
import ./fixtures {
  SilentSpeaker, a_arch, arches, caption, caption_detail, one_echo, one_echo_headline, open_tune,
  pick, varied_tune,
}
import ./sheet { Sheet }
import ./shelf { Shelf }
import ./speaker { Speaker }
import ./switches { chosen_grain }

with test_tabs, Speaker = SilentSpeaker {}

test "a color that's switched off outlasts a deletion, but not the opening of a tune" {
  tab = open_tune(one_echo)
  tab.click("The same 1")
  pick(tab, "Delete this tune")
  tab.type("Notes", one_echo)
  expect arches(tab) == []
  expect caption_detail(tab) == "They’re all hidden. Press a color above to show them."
  pick(tab, "Ode to Joy")
  expect tab.count(css(".legend [aria-pressed=true]")) == 4 and arches(tab).size == 8
}

type Way = new_tune | deletion | notes_from_another_tab | title_from_another_tab

fn change_over(tab: BrowserTab, way: Way) {
  match way {
    :new_tune => tab.click("New tune")
    :deletion => pick(tab, "Delete this tune")
    :notes_from_another_tab => save_elsewhere(tab, Sheet {})
    :title_from_another_tab => save_elsewhere(tab, Sheet { title: "Renamed", text: one_echo })
  }
}

fn save_elsewhere(tab: BrowserTab, sheet: Sheet) {
  tab.store(:local, "shelf", json.encode(Shelf { open: sheet }))
}

test "each changeover keeps its own share of the switches and the chosen arch" {
  set_time_limit(120s)
  (way, grain, colors_off, named) = each(
    (Way.new_tune, "Phrases", 0, one_echo_headline),
    (Way.deletion, "Phrases", 1, a_arch),
    (Way.notes_from_another_tab, "Phrases", 1, a_arch),
    (Way.title_from_another_tab, "Figures", 1, a_arch),
  )

  tab = open_tune(one_echo)
  tab.click("Hear {a_arch}")
  tab.click("Figures")
  tab.click("Upside down 0")
  change_over(tab, way)
  tab.hover(css("h1"))
  tab.type("Notes", one_echo)
  expect chosen_grain(tab) == [grain] and caption(tab) == named
  expect tab.count(css(".legend [aria-pressed=false]")) == colors_off
}

test "only a tune that's opened replaces a long one's picture without a wait" {
  set_time_limit(120s)
  (way, notes_at_first) =
    each((Way.new_tune, 0), (Way.deletion, 151), (Way.notes_from_another_tab, 151))
  tab = open_tab("/")
  tab.click("New tune")
  tab.paste("Notes", "C ".repeat(151))
  wait(300ms)
  change_over(tab, way)
  expect tab.count(css(".note")) == notes_at_first
  wait(300ms)
  expect tab.count(css(".note")) == 0
}

test "each tune opens on Phrases, but an edit or another tab's new tempo keeps Figures" {
  set_time_limit(120s)
  (tab, other) = (open_tune(varied_tune), open_tab("/"))
  tab.click("Figures")
  tab.type("Notes", "{varied_tune} C")
  other.type("Tempo", "80")
  expect tab.value("Tempo") == "80" and chosen_grain(tab) == ["Figures"]

  tab.click("New tune")
  tab.type("Notes", "C ; D")
  expect chosen_grain(tab) == ["Phrases"]

  tab.click("Figures")
  pick(other, "Minuet in G yours")
  expect not caption(tab).ends_with("Form: a a") and chosen_grain(tab) == ["Phrases"]

  tab.click("Figures")
  pick(tab, "Delete this tune")
  tab.type("Notes", "C ; D")
  expect chosen_grain(tab) == ["Phrases"]
}

// When two tabs save the shelf at the same moment, the later save wipes out the earlier, and a
// browser has no lock against that. So a link's tune also waits here, under a key of its own, and
// any tab that finds it missing from the shelf puts it back.
import json
import page
import storage
import ./sheet { Sheet }
import ./study

const prefix = "link/"

var outside_changes = 0
live other_tabs = storage.watch(prefix, on.outside_change: @outside_changes += 1)

pub fn open(shared: Sheet) {
  // If storage is full or blocked, the shelf's own save says so.
  _ = Storage.set(:local, "{prefix}{page.uuid()}", json.encode(shared))
  study.take_in(waiting())
  study.open(shared)
}

fn waiting() -> Map<Text, Sheet> {
  var links = Map<Text, Sheet>()
  for key in Storage.keys(:local).filter(key => key.starts_with(prefix)) {
    text = Storage.get(:local, key) else continue
    links[key] = json.try_decode<Sheet>(text) else continue
  }

  links
}

task put_back_lost_tunes {
  restart on @outside_changes, study.links_taken_in

  // A tab that has been busy or asleep has to hear of the others' saves before it makes its own.
  await sleep(50ms)
  links = waiting()
  if links.is_empty() { return }
  study.take_in(links)

  // By then every tab has long since heard of these.
  await sleep(1m)
  if not study.is_saved { return }
  for key, _ in links { _ = Storage.set(:local, key, none) }
}

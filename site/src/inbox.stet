// When two tabs save the shelf at the same moment, the later save wipes out the earlier, and a
// browser has no lock against that. So a link's tune also waits here, under a key of its own, and
// any tab that finds it missing from the shelf puts it back.
import json
import page
import storage
import ./changeover
import ./library
import ./sheet { Sheet }

const prefix = "link/"

var outside_changes = 0
live other_tabs = storage.watch(prefix, on.outside_change: @outside_changes += 1)
live taken_in = library.saved.value.links

pub fn open(shared: Sheet) {
  // If storage is full or blocked, the shelf's own save says so.
  _ = Storage.set(:local, "{prefix}{page.uuid()}", json.encode(shared))

  // Taking it in puts its key on the shelf, or it would look lost and be put back after an edit.
  // But that only adds its tune to the menu, so it still has to be opened.
  take_in(waiting())
  changeover.open(shared)
}

// This only saves if it has to, since each save makes the other tabs start their fields afresh.
fn take_in(links: Map<Text, Sheet>) {
  if links.all((key, _) => @taken_in.has(key)) { return }
  library.saved.change(it => it.take_in(links))
}

fn waiting() -> Map<Text, Sheet> {
  var links = Map<Text, Sheet>()
  for key in Storage.keys(:local).filter(key => key.starts_with(prefix)) {
    text = Storage.get(:local, key) else continue
    links[key] = json.try_decode<Sheet>(text) else continue
  }

  links
}

task put_back_lost_tunes {
  restart on @outside_changes, @taken_in

  // A tab that has been busy or asleep has to hear of the others' saves before it makes its own.
  await sleep(50ms)
  links = waiting()
  if links.is_empty() { return }
  take_in(links)

  // By then every tab has long since heard of these.
  await sleep(1m)
  if library.saved.has_failed { return }
  for key, _ in links { _ = Storage.set(:local, key, none) }
}

// A link carries a whole sheet in its fragment, so sharing one needs no server.
import browser
import codec
import json
import router
import widgets/toasts
import ./inbox
import ./library
import ./sheet { Sheet }

pub action copy_link() {
  skip if running

  page_address = window.location.href
  link = "{page_address.cut('#').0}#{codec.base64_url(json.encode(library.sheet))}"
  if await Clipboard.write(link) {
    toasts.show("Copied a link to this tune.", kind: :success)
  } else {
    toasts.show("This browser wouldn’t copy the link.", kind: :error)
  }
}

task open_link {
  restart on router.url

  fragment = router.fragment()
  if fragment.is_empty() { return }
  if sheet_in(fragment) is some(shared) {
    inbox.open(shared)
  } else {
    toasts.show("That link has no tune in it. It may have been cut short.", kind: :error)
  }

  // Otherwise a reload would open the link again, and shelve whatever had been typed since.
  router.replace("?")
}

fn sheet_in(fragment: Str) -> Sheet? {
  bytes = try codec.from_base64(fragment)
  json.try_decode<Sheet>(try bytes.utf8())
}

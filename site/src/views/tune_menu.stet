// The menu of examples, and of the tunes that someone has typed.
import icons { Icon }
import widgets/menus { Menu, MenuItem }
import widgets/toasts
import ../examples
import ../sharing
import ../sheet { Sheet }
import ../shelf
import ../study

pub view TuneMenu() {
  <Menu aria-label="Tunes">
    view label() {
      <Icon name={icons.music}/>
      <span class="title">{study.sheet.name()}</span>
      <Icon name={icons.chevron_down}/>
    }
    for index, example in examples.all key index {
      <MenuItem on.click={study.open(example)}>{example.name()}</MenuItem>
    }
    if not study.other_sheets.is_empty() { <hr/> }
    for index, other in study.other_sheets key index {
      <MenuItem on.click={study.open(other)}>
        <span class="title">{other.name()}</span>" " <small class="muted">"yours"</small>
      </MenuItem>
    }
    if shelf.is_own(study.sheet) {
      <hr/>
      <MenuItem on.click={delete_tune()}>"Delete this tune"</MenuItem>
    }
  </Menu>
  <button on.click={start_tune()}><Icon name={icons.plus}/>"New tune"</button>
  <button on.click={sharing.copy_link()}><Icon name={icons.link}/>"Copy link"</button>
}

fn start_tune() {
  study.open(Sheet {})
  Window.focus("notes")
}

action delete_tune() {
  overlap if running

  deleted = study.sheet
  study.discard()
  if await toasts.show_with_button("Deleted “{deleted.name()}”", "Undo") { study.open(deleted) }
}

// The menu of examples, and of the tunes that someone has typed.
import icons { Icon }
import widgets/menus { Menu, MenuItem }
import widgets/toasts
import ../changeover
import ../examples
import ../library
import ../sharing
import ../sheet { Sheet }
import ../shelf

pub view TuneMenu() {
  <Menu aria-label="Tunes">
    view label() {
      <Icon name={icons.music}/>
      <span class="title">{library.sheet.name()}</span>
      <Icon name={icons.chevron_down}/>
    }
    for index, example in examples.all key index {
      <MenuItem on.click={changeover.open(example)}>{example.name()}</MenuItem>
    }
    if not library.other_sheets.is_empty() { <hr/> }
    for index, other in library.other_sheets key index {
      <MenuItem on.click={changeover.open(other)}>
        <span class="title">{other.name()}</span>" " <small class="muted">"yours"</small>
      </MenuItem>
    }
    if shelf.is_own(library.sheet) {
      <hr/>
      <MenuItem on.click={delete_tune()}>"Delete this tune"</MenuItem>
    }
  </Menu>
  <button on.click={start_tune()}><Icon name={icons.plus}/>"New tune"</button>
  <button on.click={sharing.copy_link()}><Icon name={icons.link}/>"Copy link"</button>
}

fn start_tune() {
  changeover.open(Sheet {})
  Window.focus("notes")
}

action delete_tune() {
  overlap if running

  deleted = library.sheet
  changeover.discard()
  if await toasts.show_with_button("Deleted “{deleted.name()}”", "Undo") {
    changeover.open(deleted)
  }
}

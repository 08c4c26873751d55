// Starts another wedding, and keeps weddings in files.
import browser
import icons { Icon }
import json
import uploads { FileButton }
import widgets/menus { Menu, MenuItem }
import widgets/toasts
import ../rules/sample
import ../rules/wedding { from_json }
import ../state/editing
import ../state/store

action open_file(file: File) {
  queue if running

  if await Files.read_text(file) is some(text) and from_json(text) is some(opened) {
    editing.ask_to_switch(opened)
  } else {
    toasts.show("That isn’t a wedding that was saved from this page.", kind: :error)
  }
}

fn save_file() {
  Files.download(
    File([json.encode(store.wedding)], "{store.wedding.title} {store.wedding.date}.json")
  )
}

pub view FileMenu() {
  <FileButton
    class="ghost"
    aria-label="Open a file"
    accept=".json"
    multiple={false}
    on.files={for file in value { open_file(file) }}
  >
    <Icon name={icons.folder_open}/><span class="wide-only">"Open"</span>
  </FileButton>
  <Menu class="ghost icon" aria-label="More">
    view label() { <Icon name={icons.ellipsis}/> }
    <MenuItem on.click={save_file()}><Icon name={icons.download}/>"Save to a file"</MenuItem>
    <MenuItem on.click={editing.ask_to_switch(sample.wedding())}>
      <Icon name={icons.sparkles}/>"Show the sample"
    </MenuItem>
  </Menu>
}

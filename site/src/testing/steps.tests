// Opens the page and does what a photographer would, for the tests of any view.
import json
import test_tabs { BrowserTab, css, open_tab, role }
import ../rules/groups { with_two_groups }
import ../rules/wedding { Wedding }

// Opens the page on this wedding, with its ceremony running late.
pub fn open_on(wedding: Wedding, late: Size) -> BrowserTab {
  tab = open_tab("/")
  tab.store(:local, "wedding", json.encode(wedding))
  tab.reload()
  tab.type("Minutes late", "{late}")
  tab
}

// Opens the sample on its People tab.
pub fn open_people() -> BrowserTab {
  tab = open_tab("/")
  tab.click("People")
  tab
}

// The same, in the sample with the groups Mum and Dad and Maya’s side.
pub fn open_groups() -> BrowserTab {
  tab = open_on(with_two_groups(), 0)
  tab.click("People")
  tab
}

pub fn try_to_click(tab: BrowserTab, button: Str) {
  if not tab.is_disabled(button) { tab.click(button) }
}

pub fn start_wedding(tab: BrowserTab, couple: Str) {
  tab.click("New wedding")
  tab.type("Couple", couple)
  tab.click("Save")
}

pub fn choose_from_menu(tab: BrowserTab, item: Str) {
  tab.click("More")
  tab.click(item)
}

pub fn open_file(tab: BrowserTab, contents: [u8]) {
  tab.add_file("wedding.json", "application/json", contents)
  tab.type(css("input[type=file]"), "wedding.json")
}

// The ways in which another wedding can take the place of the one that's open.
pub type Way = new_wedding | sample | file

// Goes as far as the question of whether to replace it. A new wedding gets the title of `other`,
// and a file has all of it.
pub fn ask_to_replace(tab: BrowserTab, way: Way, other: Wedding) {
  match way {
    :new_wedding => {
      tab.click("New wedding")
      tab.type("Couple", other.title)
    }
    :sample => choose_from_menu(tab, "Show the sample")
    :file => open_file(tab, json.encode(other))
  }
}

// Puts the lines in a block's Paste a list, and leaves that open. They go in a key at a time, so
// the page reads every beginning of the list too. For a long one that's slow, so use `at_once`.
pub fn paste_list(
  tab: BrowserTab,
  lines: [Str],
  into: Str = "Family portraits",
  at_once: Bool = false,
) {
  tab.click("Paste a list into {into}")
  (field, text) = ("One portrait to a line", lines.join("\n"))
  if at_once { tab.paste(field, text) } else { tab.type(field, text) }
}

// The same, and then adds a portrait for each line.
pub fn add_list(
  tab: BrowserTab,
  lines: [Str],
  into: Str = "Family portraits",
  at_once: Bool = false,
) {
  paste_list(tab, lines, into: into, at_once: at_once)
  tab.click("Add {lines.size.with_noun("portrait", "portraits")}")
}

pub fn save_details(tab: BrowserTab, entries: [(Str, Str)]) {
  tab.click("Date and hours")
  for (field, text) in entries { tab.type(field, text) }
  tab.click("Save")
}

pub fn add_group(tab: BrowserTab, name: Str, members: Str) {
  tab.click("Add a group")
  tab.type("Name", name)
  tab.paste("Members", members)
  tab.click("Save")
}

pub fn put_in(tab: BrowserTab, group: Str, members: Str) {
  tab.click(role(:tab, "People"))
  tab.click("Change the group {group}")
  tab.paste("Members", members)
  tab.click("Save")
}

pub fn give_head_start(tab: BrowserTab, name: Str, minutes: Int) {
  tab.click(role(:tab, "People"))
  tab.type(
    "Head start of {name}",
    if minutes == 0 { "No head start" } else { "{minutes} min sooner" },
  )
}

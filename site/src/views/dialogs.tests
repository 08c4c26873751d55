// What holds of every dialog while another tab is at work.
import test_tabs { BrowserTab, css, open_tab }
import ../rules/blocks { PersonId }
import ../rules/groups { with_two_groups }
import ../rules/people_edits
import ../testing/reading { times }
import ../testing/steps { Way, add_list, ask_to_replace, open_on, start_wedding, try_to_click }

with test_tabs

pub const replaced = "Another wedding is open now, so nothing here can be saved. Cancel to see it."

test "a block's dialog leaves the next couple's block and portraits alone" {
  (tab, other) = (open_tab("/"), open_tab("/"))
  start_wedding(tab, "Ada & Lin")
  tab.click("Change Family portraits")
  tab.type("Title", "Ada’s family")
  start_wedding(other, "Bea & Cal")
  add_list(other, ["Couple, Mum", "Couple, Dad", "Couple, Gran"])

  try_to_click(tab, each("Remove block", "Save"))
  expect other.count(css(`section[aria-label="Family portraits"] .portrait`)) == 3
  expect tab.texts(css("dialog [role=alert]")) == [replaced]
    and tab.value("Title") == "Ada’s family"
}

test "a block isn't removed with a portrait that another tab has added" {
  (tab, other) = (open_tab("/"), open_tab("/"))
  tab.click("Change Golden hour")
  add_list(other, ["Couple, Nani"], into: "Golden hour")
  try_to_click(tab, "Remove block")
  expect other.count(css(`section[aria-label="Golden hour"] .portrait`)) == 6
  expect tab.texts(css("dialog [role=alert]"))
    == ["Another tab has changed this block’s portraits. To remove it, cancel and open it again."]

  tab.click("Cancel")
  tab.click("Change Golden hour")
  tab.click("Remove block")
  expect other.count(css(".portrait")) == 14
}

test "a portrait that another tab has made optional can't be removed, and is saved beside it" {
  (tab, other) = (open_tab("/"), open_tab("/"))
  tab.click("Change With Nani")
  other.click("With Nani is required")
  expect tab.texts(css("dialog [role=alert]"))
    == ["Another tab has changed or removed this portrait, so saving adds it as a new one."]
  expect tab.is_disabled("Remove portrait")
  tab.click("Save")
  expect tab.texts(css(`[aria-label="With Nani is required"]`)).sorted() == ["Optional", "Required"]
}

test "a block that another tab has moved can't be removed, and is saved beside it" {
  (tab, other) = (open_tab("/"), open_tab("/"))
  tab.click("Change First dance")
  other.press_in("First dance on the timeline", "right")
  expect tab.texts(css("dialog [role=alert]"))
    == ["Another tab has changed or removed this block, so saving adds it as a new one."]
  expect tab.is_disabled("Remove block")
  tab.click("Save")
  expect times(tab)[8..] == ["8:25–9:00 pm", "9:00–9:15 pm"]
  expect tab.texts(css(".findings li")) == ["First dance is cut by 20 min"]
}

// Each row opens a dialog, and names a field to type in.
table Dialog   | clicks: List<Text>                         | field: Str {
  wedding      | ["Date and hours"]                         | "Couple"
  new_wedding  | ["New wedding"]                            | "Couple"
  block        | ["Change Golden hour"]                     | "Title"
  coverage     | ["Change First dance"]                     | "Title"
  new_block    | ["Add a block", "New block: Fixed event"]  | "Title"
  portrait     | ["Change With Nani"]                       | "Title"
  new_portrait | ["Add a portrait to Golden hour"]          | "Title"
  paste        | ["Paste a list into Golden hour"]          | "One portrait to a line"
  group        | ["People", "Change the group Mum and Dad"] | "Name"
  new_group    | ["People", "Add a group"]                  | "Name"
}

// Each successor has the same title as the wedding that it replaces. The sample and the file have
// the same ids too, and nearly all else.
fn replace_with_lookalike(tab: BrowserTab, way: Way) {
  var lookalike = with_two_groups()
  people_edits.rename(edit lookalike, PersonId(15), "Mark") catch _ { panic("the name is free") }
  ask_to_replace(tab, way, lookalike)
  tab.click(if way == :new_wedding { "Save" } else { "Replace" })
}

test "no dialog changes a wedding that has replaced its own, or loses what was typed" {
  set_time_limit(120s)
  (kind, way) = (each(Dialog.all), each(Way.all))
  (tab, other) = (open_on(with_two_groups(), 0), open_tab("/"))
  for target in kind.clicks { tab.click(target) }
  tab.type(kind.field, "Flo")
  typed = css("dialog .chip, dialog option:checked")
  chosen = tab.texts(typed)
  replace_with_lookalike(other, way)

  saved = other.stored(:local, "wedding")
  for button in tab.texts(css("dialog footer button")).filter(label => label != "Cancel") {
    try_to_click(tab, button)
    expect other.stored(:local, "wedding") == saved
  }

  tab.press_in(kind.field, "enter")
  expect other.stored(:local, "wedding") == saved
  expect tab.texts(css("dialog .alert:not(.new-names)")) == [replaced]
  expect tab.value(kind.field).trim() == "Flo" and tab.texts(typed) == chosen

  // Once its own wedding is back, so is the dialog.
  other.click("Undo")
  tab.click(css("dialog .primary"))
  expect other.stored(:local, "wedding")?.contains("Flo") == true
}

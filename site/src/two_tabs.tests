// What the page does while a second tab is at work. In the first tests that tab edits the same
// wedding, and in the rest it puts another wedding in its place.
import json
import test_tabs { BrowserTab, css, open_tab }
import ./rules/blocks { Block, PersonId }
import ./rules/fixtures { coverage, event }
import ./rules/groups { with_two_groups }
import ./rules/people_edits
import ./rules/sample
import ./rules/wedding { Wedding, from_json }
import ./testing/drawn { drawn_wedding }
import ./testing/reading { family, groups_listed, times }
import ./testing/steps {
  Way, add_group, add_list, ask_to_replace, choose_from_menu, give_head_start, open_groups, open_on,
  open_people, paste_list, put_in, save_details, start_wedding, try_to_click,
}

with test_tabs

test "another tab's change shows here, and can't be undone from here" {
  (first, second) = (open_tab("/"), open_tab("/"))
  first.press_in("First look on the timeline", "right")
  second.press_in("First look on the timeline", "right")
  expect times(first)[2] == "2:20–2:50 pm"
  expect first.is_disabled("Undo") and not second.is_disabled("Undo")
}

test "two tabs keep each other's head starts" {
  (tab, other) = (open_people(), open_people())
  give_head_start(tab, "Zoe", 15)
  give_head_start(other, "Marcus", 30)
  other.type("Role of Zoe", "Elderly")
  expect tab.value("Head start of Zoe") == "15" and tab.value("Head start of Marcus") == "30"
}

test "the date and hours can be saved unless another tab has changed them" {
  (tab, other) = (open_tab("/"), open_tab("/"))
  tab.click("Date and hours")
  other.press_in("First look on the timeline", "right")
  expect not tab.is_disabled("Save")

  save_details(other, [("Date", "2027-10-31")])
  expect tab.is_visible("Another tab has changed the date and hours. Cancel, and open them again.")
  tab.press_in("Couple", "enter")
  expect other.is_visible("Sunday, October 31, 2027 · Bath")
}

test "a block is still changed in its place if another tab has only changed something else" {
  (tab, other) = (open_tab("/"), open_tab("/"))
  tab.click("Change Golden hour")
  other.click("Groomsmen is required")
  expect tab.count(css("dialog [role=alert]")) == 0 and not tab.is_disabled("Remove block")
  other.click("On the footbridge is required")
  tab.type("Title", "Sundown")
  expect tab.texts(css("dialog [role=alert]"))
    == ["Another tab has changed this block’s portraits. To remove it, cancel and open it again."]
  expect tab.is_disabled("Remove block")
  tab.click("Save")
  expect other.count(css(`section[aria-label="Sundown"] .portrait`)) == 5
  expect other.attribute("On the footbridge is required", "aria-pressed") == "true"

  tab.click("Change First look")
  other.press_in("First look on the timeline", "right")
  expect tab.texts(css("dialog [role=alert]"))
    == ["Another tab has changed or removed this block, so saving adds it as a new one."]
}

test "a block that another tab has moved can't be removed, and is saved beside it" {
  (tab, other) = (open_tab("/"), open_tab("/"))
  tab.click("Change First dance")
  other.press_in("First dance on the timeline", "right")
  expect tab.texts(css("dialog [role=alert]"))
    == ["Another tab has changed or removed this block, so saving adds it as a new one."]
  expect tab.is_disabled("Remove block")
  tab.click("Save")
  expect times(tab)[8..] == ["8:25–9:00 pm", "9:00–9:15 pm"]
  expect tab.texts(css(".findings li")) == ["First dance is cut by 20 min"]
}

test "a block isn't removed with a portrait that another tab has added" {
  (tab, other) = (open_tab("/"), open_tab("/"))
  tab.click("Change Golden hour")
  add_list(other, ["Couple, Nani"], into: "Golden hour")
  try_to_click(tab, "Remove block")
  expect other.count(css(`section[aria-label="Golden hour"] .portrait`)) == 6
  expect tab.texts(css("dialog [role=alert]"))
    == ["Another tab has changed this block’s portraits. To remove it, cancel and open it again."]

  tab.click("Cancel")
  tab.click("Change Golden hour")
  tab.click("Remove block")
  expect other.count(css(".portrait")) == 14
}

test "a block can't be saved at a place that another tab has removed" {
  (tab, other) = (open_tab("/"), open_tab("/"))
  other.click("Places")
  other.type("New place", "Lake")
  other.click("Add")
  tab.click("Change First look")
  tab.type("Place", "Lake")
  other.click("Remove Lake")
  tab.click("Save")
  expect tab.is_visible("That place has been removed. Choose another.")
}

test "a portrait that another tab has changed is saved as a new one" {
  (tab, other) = (open_tab("/"), open_tab("/"))
  start_wedding(tab, "Ada and Lin")
  add_list(tab, ["Couple, Mum"])
  tab.click("Change Ada, Lin, Mum")
  other.click("Change Ada, Lin, Mum")
  other.type("Title", "With Mum")
  other.click("Save")
  expect tab.is_visible(
    "Another tab has changed or removed this portrait, so saving adds it as a new one."
  )
  tab.click("Save")
  expect other.texts(css(".portrait b")).sorted() == ["Ada, Lin, Mum", "With Mum"]
}

test "a portrait that another tab has made optional can't be removed, and is saved beside it" {
  (tab, other) = (open_tab("/"), open_tab("/"))
  tab.click("Change With Nani")
  other.click("With Nani is required")
  expect tab.texts(css("dialog [role=alert]"))
    == ["Another tab has changed or removed this portrait, so saving adds it as a new one."]
  expect tab.is_disabled("Remove portrait")
  tab.click("Save")
  expect tab.texts(css(`[aria-label="With Nani is required"]`)).sorted() == ["Optional", "Required"]
}

test "a portrait isn't lost when another tab removes its block while it's being entered" {
  (tab, other) = (open_tab("/"), open_tab("/"))
  tab.click("Add a portrait to Golden hour")
  other.click("Change Golden hour")
  other.click("Remove block")
  tab.click("Save")
  expect tab.is_visible("That block has been removed. Choose another.")
  tab.type("Block", "Family portraits")
  tab.click("Save")
  expect other.count(family(".portrait")) == 15
}

test "a list stays in its dialog if another tab removes the block" {
  (tab, other) = (open_tab("/"), open_tab("/"))
  paste_list(tab, ["Flo"], into: "Golden hour")
  other.click("Change Golden hour")
  other.click("Remove block")
  expect tab.is_visible("This block has been removed.") and tab.is_disabled("Add 1 portrait")
}

test "a list stays in its dialog if its block's id has gone to one that can't hold portraits" {
  var changed = sample.wedding()
  tab = open_on(changed, 0)
  paste_list(tab, ["Flo"], into: "Golden hour")
  changed.put_block(Block { ..changed.blocks[6], content: each(coverage(30), event(30)) })
  tab.store(:local, "wedding", json.encode(changed))
  expect tab.texts(css("dialog .alert.danger")) == ["This block has been removed."]
  expect tab.is_disabled("Add 1 portrait")
}

test "a group's dialog doesn't overwrite what another tab has done to that group" {
  (tab, other) = (open_groups(), open_tab("/"))
  tab.click("Change the group Mum and Dad")
  put_in(other, "Mum and Dad", "Flo,")
  tab.click("Save")
  expect tab.texts(css("dialog [role=alert]"))
    == ["Another tab has changed or removed this group. Cancel, and open it again."]
  expect groups_listed(other)[0] == "Mum and Dad Anjali, Raj, Flo 3 guests"
}

test "two tabs can't each put one group in the other" {
  (tab, other) = (open_groups(), open_tab("/"))
  add_group(tab, "Friends", "Zoe,")
  tab.click("Change the group Friends")
  tab.paste("Members", "Maya’s side,")
  put_in(other, "Mum and Dad", "Friends,")
  tab.click("Save")
  expect tab.texts(css("dialog [role=alert]")) == ["That would put Friends inside itself."]
}

// Its blocks and portraits have the same ids as those of any other drawn wedding, but none of them
// is the same. It has the same id too, so to the page it's one wedding with everything changed.
fn with_all_changed() -> Wedding {
  var wedding = drawn_wedding(2)
  (wedding.title, wedding.lead.name) = ("Bea & Cal", "Noor")
  for block in copy wedding.blocks { wedding.put_block(Block { ..block, start: block.start + 1 }) }
  wedding
}

// Whether `after` has all of `before`, whatever has been added to it.
fn keeps_all_of(before: Wedding, after: Wedding) -> Bool {
  (after.title, after.date, after.town, after.typed_sunset, after.lead, after.second)
      == (before.title, before.date, before.town, before.typed_sunset, before.lead, before.second)
    and before.people.all(person => after.people.has(person))
    and before.blocks.all(block => after.blocks.any(kept => {
      if not block.is_portraits() { return kept == block }
      Block { ..kept, content: block.content } == block
        and block.portraits().all(portrait => kept.portraits().has(portrait))
    }))
}

test "no dialog overwrites or removes what another tab has saved since it was opened" {
  set_time_limit(120s)
  (opener, button) = each(
    ("Date and hours", "Save"),
    ("Add a portrait to Block 105", "Save"),
    ("Change Portrait 100", "Save"),
    ("Change Portrait 100", "Remove portrait"),
    ("Change Block 34", "Save"),
    ("Change Block 105", "Save"),
    ("Change Block 123", "Save"),
    ("Change Block 105", "Remove block"),
  )

  tab = open_on(drawn_wedding(1), 0)
  tab.click(opener)
  tab.store(:local, "wedding", json.encode(with_all_changed()))
  try_to_click(tab, button)
  saved = from_json(tab.stored(:local, "wedding") else "") else panic("it can be read back")
  expect keeps_all_of(with_all_changed(), saved)
}

const replaced = "Another wedding is open now, so nothing here can be saved. Cancel to see it."

test "a yes doesn't cover a wedding that another tab has started since the question" {
  (tab, other) = (open_tab("/"), open_tab("/"))
  start_wedding(tab, "Ada & Lin")
  choose_from_menu(tab, "Show the sample")
  start_wedding(other, "Bea & Cal")
  tab.click("Replace")
  expect other.texts(css("h1")) == ["Bea & Cal"]
  tab.click("Replace")
  expect other.texts(css("h1")) == ["Maya & Tom"]
}

test "a block's dialog leaves the next couple's block and portraits alone" {
  (tab, other) = (open_tab("/"), open_tab("/"))
  start_wedding(tab, "Ada & Lin")
  tab.click("Change Family portraits")
  tab.type("Title", "Ada’s family")
  start_wedding(other, "Bea & Cal")
  add_list(other, ["Couple, Mum", "Couple, Dad", "Couple, Gran"])

  try_to_click(tab, each("Remove block", "Save"))
  expect other.count(css(`section[aria-label="Family portraits"] .portrait`)) == 3
  expect tab.texts(css("dialog [role=alert]")) == [replaced]
    and tab.value("Title") == "Ada’s family"
}

// Every new wedding counts its ids from the same number, so these two portraits have the same one.
test "a portrait that's open doesn't overwrite one in a wedding that another tab has started" {
  (tab, other) = (open_tab("/"), open_tab("/"))
  start_wedding(tab, "Ada and Lin")
  add_list(tab, ["Couple, Mum"])
  tab.click("Change Ada, Lin, Mum")
  start_wedding(other, "Bea and Cal")
  add_list(other, ["Couple, Gran"])
  expect tab.texts(css("dialog [role=alert]")) == [replaced] and tab.is_disabled("Save")
  expect other.texts(css(".portrait b")) == ["Bea, Cal, Gran"]
}

// Every new wedding counts its ids from the same number, so this block always has the same one.
fn start_with_block(tab: BrowserTab, couple: Str, kind: Str) {
  start_wedding(tab, couple)
  tab.click("Add a block")
  tab.click("New block: {kind}")
  tab.click("Save")
}

test "a list stays in its dialog if another wedding is started, with another block at its id" {
  (tab, other) = (open_tab("/"), open_tab("/"))
  start_with_block(tab, "Ada and Lin", "Portraits")
  paste_list(tab, ["Flo"], into: "Portraits")
  start_with_block(other, "Bea and Cal", each("Coverage", "Fixed event"))
  expect tab.is_visible(replaced) and tab.is_disabled("Add 1 portrait")
}

test "whatever another tab does meanwhile, a list is either added or kept in its dialog" {
  (tab, other) = (open_tab("/"), open_tab("/"))
  start_with_block(tab, "Ada and Lin", "Portraits")
  paste_list(tab, ["Flo"], into: "Portraits")
  match each("Save", "Remove block", "New wedding", "Portraits", "Coverage", "Fixed event") {
    "New wedding" => start_wedding(other, "Bea and Cal")
    button if button is "Save" | "Remove block" => {
      other.click("Change Portraits")
      other.type("Title", "Cake")
      other.click(button)
    }
    kind => start_with_block(other, "Bea and Cal", kind)
  }

  try_to_click(tab, "Add 1 portrait")
  is_added = other.texts(css(".portrait b")) == ["Flo"]
  reason = if other.texts(css("h1")) == ["Bea and Cal"] {
    replaced
  } else {
    "This block has been removed."
  }

  expect is_added != tab.is_visible(reason)
}

// Each row opens a dialog, and names a field to type in.
table Dialog   | clicks: List<Text>                         | field: Str {
  wedding      | ["Date and hours"]                         | "Couple"
  new_wedding  | ["New wedding"]                            | "Couple"
  block        | ["Change Golden hour"]                     | "Title"
  coverage     | ["Change First dance"]                     | "Title"
  new_block    | ["Add a block", "New block: Fixed event"]  | "Title"
  portrait     | ["Change With Nani"]                       | "Title"
  new_portrait | ["Add a portrait to Golden hour"]          | "Title"
  paste        | ["Paste a list into Golden hour"]          | "One portrait to a line"
  group        | ["People", "Change the group Mum and Dad"] | "Name"
  new_group    | ["People", "Add a group"]                  | "Name"
}

// Each successor has the same title as the wedding that it replaces. The sample and the file have
// the same ids too, and nearly all else.
fn replace_with_lookalike(tab: BrowserTab, way: Way) {
  var lookalike = with_two_groups()
  people_edits.rename(edit lookalike, PersonId(15), "Mark") catch _ { panic("the name is free") }
  ask_to_replace(tab, way, lookalike)
  tab.click(if way == :new_wedding { "Save" } else { "Replace" })
}

test "no dialog changes a wedding that has replaced its own, or loses what was typed" {
  set_time_limit(120s)
  (kind, way) = (each(Dialog.all), each(Way.all))
  (tab, other) = (open_on(with_two_groups(), 0), open_tab("/"))
  for target in kind.clicks { tab.click(target) }
  tab.type(kind.field, "Flo")
  typed = css("dialog .chip, dialog option:checked")
  chosen = tab.texts(typed)
  replace_with_lookalike(other, way)

  saved = other.stored(:local, "wedding")
  for button in tab.texts(css("dialog footer button")).filter(label => label != "Cancel") {
    try_to_click(tab, button)
    expect other.stored(:local, "wedding") == saved
  }

  tab.press_in(kind.field, "enter")
  expect other.stored(:local, "wedding") == saved
  expect tab.texts(css("dialog .alert:not(.new-names)")) == [replaced]
  expect tab.value(kind.field).trim() == "Flo" and tab.texts(typed) == chosen

  // Once its own wedding is back, so is the dialog.
  other.click("Undo")
  tab.click(css("dialog .primary"))
  expect other.stored(:local, "wedding")?.contains("Flo") == true
}

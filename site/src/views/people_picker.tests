import random
import test_tabs { BrowserTab, css, open_tab, role }
import ../rules/groups { with_two_groups }
import ../rules/people_edits
import ../testing/reading {
  calls_of, chips, day_shown, family, groups_listed, listed_under, people_in, times,
}
import ../testing/steps { add_list, open_on, start_wedding, try_to_click }

with test_tabs

fn enter(tab: BrowserTab, field: Str, text: Str) {
  tab.type(field, text)
  tab.press("enter")
}

test "Enter after a comma leaves out nobody else, and saves" {
  tab = open_tab("/")
  tab.click("Change Wedding party")
  enter(tab, "Leave out", "Zoe,")
  expect people_in(tab, "Wedding party") == "Maya, Tom, Priya, Jack, Marcus"
  expect tab.texts(family("hgroup p")) == ["4:25–5:14 pm · St Mary’s · Ines"]
}

test "Enter after a comma adds nobody else to a group" {
  tab = open_tab("/")
  tab.click("People")
  tab.click("Add a group")
  tab.type("Name", "Cousins")
  enter(tab, "Members", "Ann, Bo,")
  expect groups_listed(tab) == ["Cousins Ann, Bo 2 guests"]
}

test "after a comma, the list doesn't cover Save" {
  tab = open_tab("/")
  tab.click("Add a portrait to Family portraits")
  tab.click("Who’s in it")
  if each(true, false) {
    tab.type("Who’s in it", "Nani,")
  } else {
    tab.paste("Who’s in it", "Nani,")
  }

  save = tab.bounding_box("Save")
  tab.point_at("Save", save.width / 2.0, save.height / 2.0)
  tab.pointer_down()
  tab.pointer_up()
  expect tab.texts(family(".portrait b")).has("Maya, Tom, Nani")
}

// Maya's name begins a group's here, and Tom's and "Couple" each begin a guest's.
fn open_with_tommy() -> BrowserTab {
  var wedding = with_two_groups()
  for name in ["Tommy", "Couple’s dog"] { people_edits.add(edit wedding, name, :child) }
  open_on(wedding, 0)
}

test "a whole name means someone who's already chosen, and part of one picks the first match" {
  tab = open_with_tommy()
  tab.click("Add a portrait to Family portraits")
  for typed in ["Maya", "Tom"] { enter(tab, "Who’s in it", typed) }
  expect chips(tab) == ["Maya", "Tom"]
  for typed in ["maya's s", "j"] { enter(tab, "Who’s in it", typed) }
  expect chips(tab) == ["Maya", "Tom", "Maya’s side", "Jack"]

  tab.type("Who’s in it", "Tom")
  tab.click(role(:option, "Tommy"))
  expect chips(tab).last() == "Tommy"
}

test "with nothing typed, a guest is picked by the mouse or by the arrows" {
  (is_clicked, has_arrows) = each((true, false), (true, true), (false, true))
  tab = open_tab("/")
  tab.click("Add a portrait to Family portraits")
  if is_clicked { tab.click("Who’s in it") }
  if has_arrows {
    for _ in 0..7 { tab.press("down") }
    tab.press("enter")
  } else {
    tab.click(role(:option, "Helen"))
  }

  expect chips(tab) == ["Maya", "Tom", "Helen"]
}

table Picker | panel: Str  | opener: Str                    | field: Str            | id: Str {
  portrait   | "Portraits" | "Change With Nani"             | "Who’s in it"         | "people-picker"
  left_out   | "Portraits" | "Change With Nani"             | "Leave out"           | "left-out-picker"
  coverage   | "Portraits" | "Change First look"            | "Who has to be there" | "people-picker"
  members    | "People"    | "Change the group Mum and Dad" | "Members"             | "people-picker"
}

table Whole | typed: Str | means: List<Text> {
  maya      | "Maya"     | ["Maya"]
  tom       | "tom"      | ["Tom"]
  tommy     | "Tommy"    | ["Tommy"]
  raj       | " RAJ"     | ["Raj"]
  couple    | "Couple"   | ["Maya", "Tom"]
}

// Each of these leaves the field with nothing typed in it.
type Step =
  | with_enter(Whole)
  | with_comma(Whole)
  | with_comma_and_space(Whole)
  | pasted(Whole)
  | rubbed_out
  | clicked

// Every step with every name, so each name also comes when it's already chosen.
fn shuffled_steps(seed: Int) -> List<Step> {
  var steps = List<Step>(), choices = random.new(seed)
  for name in Whole.all {
    steps += [:with_enter(name), :with_comma(name), :with_comma_and_space(name), :pasted(name)]
    steps += [:rubbed_out, :clicked]
  }

  choices.shuffle(edit steps)
  steps
}

// Takes the step, and returns who was meant by it.
fn Step.take_in(self, tab: BrowserTab, field: Str) -> List<Text> {
  match self {
    :with_enter(name) => enter(tab, field, name.typed)
    :with_comma(name) => tab.type(field, "{name.typed},")
    :with_comma_and_space(name) => tab.type(field, "{name.typed}, ")
    :pasted(name) => tab.paste(field, "{name.typed},")
    :rubbed_out => {
      tab.type(field, "a")
      tab.press("backspace")
    }
    :clicked => tab.click(field)
  }

  match self {
    :with_enter(name) | :with_comma(name) | :with_comma_and_space(name) | :pasted(name) =>
      name.means
    :rubbed_out | :clicked => []
  }
}

test "every picker saves just those who were named, however often Enter is pressed" {
  set_time_limit(120s)
  (picker, last) = each(
    (Picker.portrait, Step.clicked),
    (Picker.left_out, Step.with_comma(:tom)),
    (Picker.coverage, Step.with_comma_and_space(:raj)),
    (Picker.members, Step.rubbed_out),
  )

  tab = open_with_tommy()
  tab.click(role(:tab, picker.panel))
  tab.click(picker.opener)
  tab.focus(picker.field)
  var meant = chips(tab, picker: picker.id)
  for step in shuffled_steps(Int(picker)) + [last] {
    for name in step.take_in(tab, picker.field) { meant.push_unique(name) }
    expect chips(tab, picker: picker.id) == meant
    expect step == :clicked or tab.texts(css("dialog [role=option]")) == []
  }

  for _ in 0..2 {
    if tab.count(css("dialog")) > 0 { tab.press("enter") }
  }

  expect tab.count(css("dialog")) == 0
  tab.click(picker.opener)
  expect chips(tab, picker: picker.id) == meant
}

test "a new guest's whole name means them, even if it's part of another's" {
  tab = open_tab("/")
  tab.click("Add a portrait to Family portraits")
  tab.type("Who’s in it", "Jo,")
  enter(tab, "Who’s in it", "Jo")
  expect chips(tab) == ["Maya", "Tom", "Jo new"]
}

test "a list that was clicked open closes when a name that's already chosen is pasted" {
  tab = open_tab("/")
  tab.click("Add a portrait to Family portraits")
  tab.click("Who’s in it")
  tab.paste("Who’s in it", "Maya,")
  expect tab.texts(css("dialog [role=option]")) == []
}

test "a picker takes another spelling of a name for that name" {
  tab = open_tab("/")
  tab.click("Add a portrait to Family portraits")
  tab.paste("Who’s in it", "Flo O'Neill, \u{200b}, flo\u{a0}O’Neill, Na\u{200b}ni,")
  enter(tab, "Who’s in it", "grandpa  j")
  expect chips(tab) == ["Maya", "Tom", "Flo O'Neill new", "Nani", "Grandpa Joe"]
}

fn with_drinks_for(names: Str) -> BrowserTab {
  tab = open_tab("/", browser: names)
  tab.click("Change Drinks reception")
  tab.type("Who has to be there", names)
  tab.click("Save")
  tab
}

test "coverage for 'Couple' is coverage for Maya and Tom" {
  tab = with_drinks_for("Couple")
  expect times(tab)[5] == "5:17–6:17 pm" and listed_under(tab, :daylight).size == 4
  expect day_shown(tab) == day_shown(with_drinks_for("Maya, Tom,"))
  tab.click("Call times")
  expect calls_of(tab, "Drinks") == [
    "5:17 pm Maya Drinks reception Orchard Barn 5:22 pm 6:17 pm",
    "5:17 pm Tom Drinks reception Orchard Barn 5:22 pm 6:17 pm",
  ]

  tab.click("People")
  expect tab.count(css("[aria-label=People] li")) == 15
}

test "'the couple' can be left out" {
  tab = open_tab("/")
  tab.click("Change Wedding party")
  enter(tab, "Leave out", "the couple")
  tab.click("Save")
  expect people_in(tab, "Wedding party") == "Priya, Zoe, Jack, Marcus"
}

const unmarked = "Nobody is marked as the couple yet. Mark them under People, or use their names."

test "while nobody is marked as the couple, no dialog takes 'Couple', and each says why" {
  (panel, opener, field) = each(
    ("Portraits", "Paste a list into Family portraits", "One portrait to a line"),
    ("Portraits", "Add a portrait to Family portraits", "Who’s in it"),
    ("Portraits", "Add a portrait to Family portraits", "Leave out"),
    ("Portraits", "New block: Coverage", "Who has to be there"),
    ("People", "Add a group", "Members"),
  )

  tab = open_tab("/")
  start_wedding(tab, "Ada + Lin")
  before = tab.stored(:local, "wedding")
  tab.click(role(:tab, panel))
  if field == "Who has to be there" { tab.click("Add a block") }
  tab.click(opener)
  if field == "Leave out" { tab.paste("Who’s in it", "Mum,") }
  if field == "Members" { tab.type("Name", "Us") }
  tab.paste(field, "Couple, Mum,")
  try_to_click(tab, css("dialog .primary"))
  expect tab.stored(:local, "wedding") == before and tab.is_visible(unmarked)
}

test "no guest can be called the couple, and 'Couple' means them once they're marked" {
  refusal = "“Couple” and “The couple” always mean the couple, so a guest needs another name."
  tab = open_tab("/")
  start_wedding(tab, "Ada + Lin")
  tab.click("People")
  enter(tab, "New person’s name", "The couple")
  expect tab.is_visible(refusal) and tab.count(css("[aria-label=People] li")) == 0

  tab.type("New person’s role", "The couple")
  for name in ["Ada", "Lin"] { enter(tab, "New person’s name", name) }
  tab.click(role(:tab, "Portraits"))
  add_list(tab, ["Couple, Mum"])
  expect tab.texts(css(".portrait b")) == ["Ada, Lin, Mum"]

  tab.click("People")
  enter(tab, "Name of Mum", "couple")
  expect tab.value("Name of Mum") == "Mum"
}

test "a name that's being corrected is listed once, and Enter keeps it" {
  tab = open_with_tommy()
  tab.click("Add a portrait to Family portraits")
  tab.press_in("Who’s in it", "backspace")
  tab.click("Who’s in it")
  expect tab.texts(css("dialog [role=option]")) == ["Tom", "Tommy"]
  tab.press("enter")
  expect chips(tab) == ["Maya", "Tom"]
}

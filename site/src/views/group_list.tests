import json
import test_tabs { css, open_tab, role }
import ../rules/groups { typed_by_name, with_drawn_groups, with_two_groups }
import ../rules/wedding { Wedding }
import ../testing/reading { calls_of, chips, day_shown, family, groups_listed, people_in }
import ../testing/steps { add_group, open_file, open_groups, open_on, put_in }

with test_tabs

const two_groups: List<Text> = [
  "Mum and Dad Anjali, Raj 2 guests",
  "Maya’s side Mum and Dad, Priya, Dev, Mina, Nani 6 guests",
]

test "groups are made and named, one step of Undo each, and every time and call stays" {
  tab = open_tab("/")
  day = day_shown(tab)
  tab.click("Call times")
  calls = tab.texts(css("tbody tr"))

  tab.click("People")
  add_group(tab, "Mum and Dad", "Anjali, Raj,")
  add_group(tab, "Maya’s side", "Mum and Dad, Priya, Dev, Mina, Nani,")
  expect groups_listed(tab) == two_groups
  tab.click(role(:tab, "Portraits"))
  tab.click("Change Maya’s family")
  for _ in 0..6 { tab.click(css(".chip:nth-child(3) .chip-remove")) }
  tab.paste("Who’s in it", "Maya’s side, Raj,")
  expect chips(tab) == ["Maya", "Tom", "Maya’s side", "Raj"]
  tab.click("Save")

  expect day_shown(tab) == day and tab.texts(family(".portrait time"))[2] == "4:36"
  expect tab.texts(family("hgroup p")) == ["4:25–5:13 pm · St Mary’s · Ines"]
  tab.click("Call times")
  expect tab.texts(css("tbody tr")) == calls

  tab.click("People")
  for left in [2, 1, 0] {
    tab.click("Undo")
    expect groups_listed(tab) == two_groups[..left]
  }

  expect tab.is_disabled("Undo")
}

test "a picture follows its groups as a guest joins one, and as she's removed" {
  tab = open_groups()
  tab.type("New person’s name", "Flo")
  tab.click("Add")
  put_in(tab, "Mum and Dad", "Flo,")
  tab.click(role(:tab, "Portraits"))
  expect people_in(tab, "Maya’s family") == "Maya, Tom, Anjali, Raj, Flo, Priya, Dev, Mina, Nani"
  expect people_in(tab, "Maya’s parents") == "Maya, Tom, Anjali, Raj"
  tab.click("Call times")
  expect calls_of(tab, "Flo") == ["4:30 pm Flo Family portraits St Mary’s 4:36 pm 4:39 pm"]

  tab.click("People")
  tab.click("Remove Flo")
  expect tab.is_visible("Removed Flo, who was in 1 portrait. Undo brings them back.")
  expect groups_listed(tab) == two_groups
}

test "a renamed group goes by its new name wherever it's named" {
  tab = open_groups()
  tab.click("Change the group Mum and Dad")
  tab.type("Name", "The parents")
  tab.click("Save")
  expect groups_listed(tab) == [
    "The parents Anjali, Raj 2 guests",
    "Maya’s side The parents, Priya, Dev, Mina, Nani 6 guests",
  ]
}

test "a group that would be inside itself is refused with the reason" {
  tab = open_groups()
  put_in(tab, "Mum and Dad", each("Maya’s side,", "Flo, Mum and Dad,"))
  expect tab.texts(css("dialog [role=alert]")) == ["That would put Mum and Dad inside itself."]
  tab.click("Cancel")
  expect groups_listed(tab) == two_groups and tab.is_disabled("Undo")
}

test "a name that no group may have is refused with the reason" {
  (name, reason) = each(
    (" ", "A group needs a name."),
    ("nani", "There’s already a guest called Nani."),
    (
      "the couple",
      "“Couple” and “The couple” always mean the couple, so a group needs another name.",
    ),
    ("MAYA'S SIDE", "There’s already a group called Maya’s side."),
  )

  tab = open_groups()
  add_group(tab, name, "Flo,")
  expect tab.texts(css("dialog [role=alert]")) == [reason]
  tab.click("Cancel")
  expect groups_listed(tab) == two_groups and tab.is_disabled("Undo")
}

test "a name that's taken is given as it was typed to a new guest, and as it's saved to a group" {
  (typed, to_guest, to_group) = each(
    (
      "grandpa  JOE",
      "There’s already someone called grandpa JOE. Add a surname to tell them apart.",
      "There’s already a guest called Grandpa Joe.",
    ),
    (
      "maya's SIDE",
      "There’s already a group called maya's SIDE.",
      "There’s already a group called Maya’s side.",
    ),
  )

  tab = open_tab("/")
  tab.click("People")
  add_group(tab, "Maya’s side", "")
  tab.type("New person’s name", typed)
  tab.click("Add")
  expect tab.is_visible(to_guest)
  add_group(tab, typed, "")
  expect tab.texts(css("dialog [role=alert]")) == [to_group]
}

test "a guest can't be renamed after a group" {
  tab = open_groups()
  tab.type("Name of Zoe", "Mum and Dad")
  tab.press("enter")
  expect tab.is_visible("There’s already a group called Mum and Dad.")
  expect tab.value("Name of Zoe") == "Zoe" and tab.is_disabled("Undo")
}

test "a file in which two groups contain each other is refused" {
  tab = open_tab("/")
  open_file(tab, json.encode(with_two_groups()).replace(`"members":[3,4]`, `"members":[3,4,101]`))
  expect tab.is_visible("That isn’t a wedding that was saved from this page.")
  expect tab.is_disabled("Undo")
}

test "a guest is turned into a group in one step, but one of the couple isn't" {
  tab = open_groups()
  tab.click("Turn Maya into a group")
  expect tab.is_visible("Maya is one of the couple, and can’t be turned into a group.")
  expect tab.is_disabled("Undo")

  tab.click("Turn Dev into a group")
  expect groups_listed(tab)[1..]
    == ["Maya’s side Mum and Dad, Priya, Dev, Mina, Nani 5 guests", "Dev 0 guests"]
  expect not tab.is_visible("Name of Dev")
  tab.click("Undo")
  expect groups_listed(tab) == two_groups and tab.is_visible("Name of Dev")
}

// The times, figures, losses and calls, which don't depend on the order that anyone was named in.
fn plan_shown(wedding: Wedding, late: Size) -> List<Text> {
  tab = open_on(wedding, late)
  day = tab.texts(
    css(".block-row small, .thresholds, .figures, .portrait time, .portrait b, .stay")
  )
  losses = tab.texts(css("[data-heading]:not([data-heading=empty_groups]) li"))
  tab.click("Call times")
  calls = tab.texts(css("tbody tr, .uncalled, .needed-sooner"))
  tab.click("People")
  counts = tab.texts(css("[aria-label=People] li small"))
  tab.close()
  day + losses + calls + counts
}

test "the page shows the same plan as it would if every picture's guests were typed by name" {
  set_time_limit(120s)
  (seed, late) = each((1, 0), (2, 45), (3, 120))
  wedding = with_drawn_groups(seed)
  expect plan_shown(wedding, late) == plan_shown(typed_by_name(wedding), late)
}

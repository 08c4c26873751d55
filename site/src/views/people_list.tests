import test_tabs { BrowserTab, css, open_tab }
import ./portrait_block { family }

with test_tabs

fn open_people() -> BrowserTab {
  tab = open_tab("/")
  tab.click("People")
  tab
}

test "a guest who's marked as elderly has their pictures taken with the other early leavers" {
  tab = open_people()
  tab.type("Role of Marcus", "Elderly")
  tab.click("Portraits")
  first_eight = tab.texts(family(".portrait b"))[..8]
  expect first_eight.has("Groomsmen") and first_eight.has("Wedding party")
}

test "a new name shows in the guest's portraits" {
  tab = open_people()
  tab.type("Name of Nani", " Nani Shah ")
  tab.press("enter")
  tab.click("Portraits")
  expect tab.texts(family(".portrait small")).has("Maya, Tom, Nani Shah")
}

test "a name that's blank or taken is refused, and the old one comes back" {
  tab = open_people()
  tab.type("Name of Raj", "tom")
  tab.press("enter")
  expect tab.is_visible("There’s already someone called tom. Add a surname to tell them apart.")
  expect tab.value("Name of Raj") == "Raj"
  tab.click("Add")
  expect tab.is_visible("Everyone needs a name.") and tab.is_disabled("Undo")
}

test "a person is added once, however often Add is pressed" {
  tab = open_people()
  tab.type("New person’s name", "Baby Ivy")
  tab.type("New person’s role", "Child")
  for _ in 0..2 { tab.click("Add") }
  expect tab.value("Role of Baby Ivy") == "child"
  expect tab.texts(css("[aria-label=People] li small"))[14..] == ["2 portraits", "0 portraits"]
}

test "removing a guest takes them out of their portraits, which stay, also after a reload" {
  tab = open_people()
  tab.click("Remove Priya")
  expect tab.is_visible("Removed Priya, who was in 5 portraits. Undo brings them back.")
  tab.reload()
  expect tab.count(family(".portrait")) == 14
  expect tab.texts(family(".portrait small")).has("Maya, Zoe")
}

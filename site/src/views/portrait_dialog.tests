import test_tabs { css, open_tab }
import ../rules/groups { with_two_groups }
import ../testing/reading { chips, day_shown, family, people_in }
import ../testing/steps { open_on }

with test_tabs

test "a portrait is added with known and new guests, and the block grows for it" {
  tab = open_tab("/")
  tab.click("Add a portrait to Family portraits")
  tab.paste("Who’s in it", "zoe, Aunt Flo, ZOE,")
  expect tab.count(css(".chip")) == 4 and tab.count(css(".chip em")) == 1
  tab.click("Save")

  expect tab.texts(family(".portrait b")).has("Maya, Tom, Zoe, Aunt Flo")
  expect tab.count(family(".stay .name")) == 16
  expect tab.texts(family("hgroup p")) == ["4:25–5:16 pm · St Mary’s · Ines"]
}

test "a name that's still being typed is saved with the rest" {
  tab = open_tab("/")
  tab.click("Add a portrait to Golden hour")
  tab.type("Who’s in it", "Biscuit")
  tab.click("Save")
  expect tab.texts(css(".portrait b")).last() == "Maya, Tom, Biscuit"
}

test "a portrait with nobody in it isn't saved, and Cancel leaves no trace" {
  tab = open_tab("/")
  tab.click("Add a portrait to Golden hour")
  for _ in 0..2 { tab.click(css(".chip:first-child .chip-remove")) }
  tab.click("Save")
  expect tab.is_visible("A portrait needs at least one person.")
  tab.paste("Who’s in it", "Biscuit,")
  tab.click("Cancel")
  expect tab.count(css(".portrait")) == 19 and tab.is_disabled("Undo")
}

test "a portrait is changed in its place, moved to another block and removed" {
  tab = open_tab("/")
  golden = css(`section[aria-label="Golden hour"] .portrait b`)
  tab.click("Change On the footbridge")
  tab.type("Title", "By the gate")
  tab.type("Minutes at the camera", "10")
  tab.click("Save")
  expect tab.texts(golden)[1] == "By the gate" and tab.is_visible("5:45–6:28 pm")

  tab.click("Change By the gate")
  tab.type("Block", "Family portraits")
  tab.click("Save")
  expect tab.count(golden) == 4 and tab.texts(family(".portrait b")).has("By the gate")

  tab.click("Change By the gate")
  tab.click("Remove portrait")
  expect tab.count(css(".portrait")) == 18
}

test "starring a portrait that was left out wins it a place" {
  tab = open_tab("/")
  tab.type("Minutes late", "55")
  expect tab.texts(css(".is-dropped b")).has("Groomsmen")
  tab.click("Groomsmen is required")
  expect not tab.texts(css(".is-dropped b")).has("Groomsmen")
}

test "Enter picks the guest whose name begins with what was typed" {
  tab = open_tab("/")
  tab.click("Add a portrait to Golden hour")
  tab.type("Who’s in it", "j")
  tab.press("enter")
  tab.click("Save")
  expect tab.texts(css(".portrait b")).last() == "Maya, Tom, Jack"
}

test "opening a portrait and saving it changes nothing" {
  tab = open_tab("/")
  for title in ["Maya’s family", "On the footbridge"] {
    tab.click("Change {title}")
    tab.click("Save")
  }

  expect tab.is_disabled("Undo") and tab.count(css("dialog")) == 0
}

test "a portrait that names a group has each guest once, and its dialog keeps what was named" {
  sample = day_shown(open_tab("/", browser: "untouched"))
  tab = open_on(with_two_groups(), 0)
  expect people_in(tab, "Maya’s family") == "Maya, Tom, Anjali, Raj, Priya, Dev, Mina, Nani"
  expect day_shown(tab) == sample

  tab.click("Change Maya’s family")
  expect chips(tab) == ["Maya", "Tom", "Maya’s side", "Raj"]
  tab.click("Save")
  expect tab.is_disabled("Undo")
  tab.click("People")
  expect tab.texts(css(`li:has([aria-label="Name of Dev"]) small`)) == ["1 portrait"]
}

test "an untitled portrait goes by what was named, and its row and run sheet list everyone" {
  tab = open_on(with_two_groups(), 0)
  tab.click("Add a portrait to Family portraits")
  tab.type("Who’s in it", "maya's s")
  tab.press("enter")
  tab.paste("Leave out", "mina,")
  tab.click("Save")

  title = "Maya, Tom, Maya’s side except Mina"
  everyone = "Maya, Tom, Anjali, Raj, Priya, Dev, Nani"
  expect people_in(tab, title) == everyone
  tab.click("Change {title}")
  expect chips(tab) == ["Maya", "Tom", "Maya’s side"]
  expect chips(tab, picker: "left-out-picker") == ["Mina"]
  tab.click("Cancel")
  tab.click("Run sheets")
  expect tab.texts(css(".to-tick > span")).has("{title} {everyone}")
}

test "a portrait isn't saved while it leaves out a name that nobody has" {
  tab = open_tab("/")
  tab.click("Change Maya’s family")
  tab.type("Leave out", "Minna")
  tab.click("Save")
  expect tab.is_visible("Only a guest or a group can be left out. Unknown: Minna.")
  expect chips(tab, picker: "left-out-picker") == ["Minna unknown"]
  tab.click("Cancel")
  expect tab.is_disabled("Undo")
}

import test_tabs { css, open_tab }
import ../rules/older_weddings { with_twins }
import ../testing/drawn { drawn_wedding }
import ../testing/reading { times }
import ../testing/steps { Way, ask_to_replace, choose_from_menu, open_file, start_wedding }

with test_tabs

test "a new wedding has the outline of a day, its couple, and no delay" {
  tab = open_tab("/")
  tab.type("Minutes late", "30")
  start_wedding(tab, "Ada and Lin")
  expect times(tab) == ["2:00–2:45 pm", "No portraits yet", "6:00–7:30 pm"]
  tab.click("Add a portrait to Family portraits")
  tab.click("Save")
  tab.reload()
  expect tab.texts(css(".portrait b")) == ["Ada, Lin"]
}

test "a new wedding that's canceled or undone leaves the old one" {
  tab = open_tab("/")
  tab.click("New wedding")
  tab.click("Cancel")
  expect tab.is_disabled("Undo")
  start_wedding(tab, "")
  expect tab.texts(css("h1")) == ["The wedding"]
  tab.click("Undo")
  expect tab.count(css(".portrait")) == 19
}

test "a wedding is saved to a file, and opened again after another" {
  tab = open_tab("/")
  start_wedding(tab, "Ada & Lin")
  choose_from_menu(tab, "Save to a file")
  choose_from_menu(tab, "Show the sample")
  tab.click("Replace")
  expect tab.texts(css("h1")) == ["Maya & Tom"]

  saved = tab.downloads()[0]
  expect saved.name == "Ada & Lin 2027-10-09.json"
  open_file(tab, saved.body)
  expect tab.texts(css("h1")) == ["Ada & Lin"]
}

test "any other file is refused" {
  tab = open_tab("/")
  open_file(tab, "[1, 2]")
  expect tab.is_visible("That isn’t a wedding that was saved from this page.")
  expect tab.is_disabled("Undo")
}

test "the page says so if what it had saved is damaged" {
  tab = open_tab("/")
  tab.store(:local, "wedding", "not a wedding")
  tab.reload()
  expect tab.is_visible(
    "The wedding that this browser had saved can’t be read, so this is the sample."
  )
}

test "a look at the sample doesn't lose the wedding that's being planned" {
  tab = open_tab("/")
  start_wedding(tab, "Ada & Lin")
  choose_from_menu(tab, "Show the sample")
  tab.reload()
  expect tab.texts(css("h1")) == ["Ada & Lin"]
}

test "every way to another wedding says what it would replace, and can be canceled" {
  tab = open_tab("/")
  start_wedding(tab, "Ada & Lin")
  before = tab.stored(:local, "wedding")
  ask_to_replace(tab, each(Way.all), drawn_wedding(1))
  expect tab.stored(:local, "wedding") == before
  expect tab.is_visible(
    "This takes the place of Ada & Lin. To keep that too, save it to a file first."
  )
  tab.click("Cancel")
  expect tab.stored(:local, "wedding") == before
}

test "a wedding with two guests of one name still opens, from the browser and from a file" {
  tab = open_tab("/")
  if each(true, false) {
    tab.store(:local, "wedding", with_twins)
    tab.reload()
  } else {
    open_file(tab, with_twins)
  }

  expect tab.texts(css(".block-row b")) == ["Ceremony", "Family portraits", "Dinner"]
  titles: List<Text> = [
    "Couple (2), Grandpa Joe, Old friends",
    "Grandpa Joe (2), Flo O’Neill (2), Old friends (2)",
  ]

  for title in titles {
    tab.click("Change {title}")
    tab.click("Save")
  }

  expect tab.texts(css(".portrait b")) == titles
}

import test_tabs { BrowserTab, css, open_tab }
import ./file_menu { start_wedding }
import ./portrait_block { family }
import ./wedding_dialog { save_details }

with test_tabs

// A new wedding whose Family portraits start at 3:00 pm, with three that are required and one
// that's optional.
fn ada_and_lin(dinner: Str) -> BrowserTab {
  tab = open_tab("/")
  start_wedding(tab, "Ada and Lin")
  tab.click("Paste a list into Family portraits")
  tab.type(
    "One portrait to a line",
    """
      Parents: Couple, Ann, Bob
      Family: Couple, Ann, Bob, Cat, Dan
      Friends: Couple, Eve, Fay
      Cousins: Couple, Cat, Dan, Eve, Fay (optional)
      """,
  )
  tab.click("Add 4 portraits")
  tab.click("Change Dinner")
  tab.type("Starts", dinner)
  tab.click("Save")
  tab
}

// As in "3:05 Friends".
fn taken(tab: BrowserTab) -> List<Text> {
  times = tab.texts(family(".portrait:not(.is-dropped) time"))
  titles = tab.texts(family(".portrait:not(.is-dropped) b"))
  List.filled_by(times.size, i => "{times[i]} {titles[i]}")
}

fn listed_under(tab: BrowserTab, heading: Heading) -> List<Text> {
  tab.texts(css("[data-heading={heading.name}] li"))
}

test "an optional portrait doesn't cost a required one its place before dinner" {
  tab = ada_and_lin("15:14")
  expect taken(tab) == ["3:05 Friends", "3:08 Parents", "3:11 Family"]
  expect tab.texts(css(".findings li")) == ["Cousins"]
  expect listed_under(tab, :optional_dropped) == ["Cousins"]
}

test "an optional portrait doesn't cost a required one its daylight" {
  tab = ada_and_lin("18:00")
  save_details(tab, [("Sunset at the venue", "15:14")])
  expect taken(tab)[..3] == ["3:05 Friends", "3:08 Parents", "3:11 Family"]
  expect tab.texts(css(".findings li")) == ["Cousins"]
}

test "an optional portrait doesn't cost a required one its place when the block runs late" {
  tab = ada_and_lin("15:44")
  tab.type("Block that runs late", "Family portraits")
  tab.type("Minutes late", "30")
  expect taken(tab) == ["3:35 Friends", "3:38 Parents", "3:41 Family"]
  expect tab.texts(css(".findings li")) == ["Cousins"]
  expect listed_under(tab, :optional_dropped) == ["Cousins"]
}

test "the photographer's own order is followed even where it loses a required portrait" {
  tab = ada_and_lin("15:14")
  tab.click(family(".segmented button:last-child"))
  expect taken(tab) == ["3:05 Parents", "3:08 Family"]
  expect listed_under(tab, :required_dropped) == ["Friends"]
  expect listed_under(tab, :optional_dropped) == ["Cousins"]
}

test "two hours late, the sample loses just the required portraits that it must" {
  tab = open_tab("/")
  tab.type("Minutes late", "120")
  expect listed_under(tab, :required_dropped) == [
    "Maya’s parents",
    "Wedding party",
    "Under the apple trees",
    "Veil in the low sun",
    "Walking the meadow",
  ]
  expect taken(tab).any(line => line.ends_with(" Tom’s parents"))
}

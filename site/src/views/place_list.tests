import test_tabs { BrowserTab, css, open_tab, role }
import ../testing/reading { times }

with test_tabs

const drive = "Minutes between St Mary’s and Orchard Barn"

fn open_places() -> BrowserTab {
  tab = open_tab("/")
  tab.click(role(:tab, "Places"))
  tab
}

test "a longer drive holds up both photographers" {
  tab = open_places()
  tab.type(drive, "35")
  tab.press("enter")
  expect times(tab)[5..7] == ["4:50–5:50 pm", "5:48–6:27 pm"]
}

test "a trip that isn't a number of minutes is turned down" {
  tab = open_places()
  for typed in ["-5", "", "601"] {
    tab.type(drive, typed)
    tab.click(role(:tab, "Places"))
  }

  expect tab.value(drive) == "20" and tab.is_disabled("Undo")
}

test "a place is added, renamed and removed, but not while a block is there" {
  tab = open_places()
  expect tab.is_disabled("Remove Orchard Barn")
  tab.type("New place", "Lake")
  tab.click("Add")
  tab.type("Name of Lake", "The lake")
  tab.press("enter")
  expect tab.count(css(".trip-row")) == 6
  expect tab.value("Minutes between Priory Hotel and The lake") == "10"
  tab.click("Remove The lake")
  expect tab.count(css(".trip-row")) == 3
}

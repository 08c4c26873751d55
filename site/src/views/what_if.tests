import test_tabs { css, open_tab }

with test_tabs

// Without its optional portraits, the family block takes 32 minutes and the golden hour takes 28.
// With the drive between them, that's 80 minutes from the end of the ceremony at 4:15. The sun sets
// 55 minutes after that, and dinner is 30 minutes later still.
test "the slider says how late the ceremony can run" {
  tab = open_tab("/")
  expect tab.texts(css(".thresholds li")) == [
    "At 30 min, optional pictures start to suffer",
    "At 1 h, daylight or time runs short",
    "At 1 h 30 min, something required drops out",
  ]
  expect ["fine", "minor", "warning", "serious"].map(
    harm => tab.count(css(".strip [data-severity={harm}]"))
  ) == [6, 6, 6, 7]
}

test "stretching the delay costs optional pictures, then daylight, then required ones" {
  tab = open_tab("/")
  expect tab.is_visible("Everything fits")

  tab.type("Minutes late", "55")
  expect tab.texts(css(".findings h3")) == ["Loses daylight (1)", "Optional, left out (7)"]
  expect tab.texts(css("[data-heading=daylight] li")) == ["Silhouette on the hill"]

  tab.type("Minutes late", "90")
  expect tab.texts(css("output")) == ["1 h 30 min"]
  expect tab.texts(css("[data-heading=required_dropped] li")) == ["Walking the meadow"]
  expect tab.texts(css("[data-heading=daylight] li"))
    == ["Under the apple trees", "Veil in the low sun"]
  expect tab.texts(css("[data-heading=time] li")) == ["Drinks reception is cut by 5 min"]
  expect tab.count(css("[data-heading=optional_dropped] li")) == 8

  tab.type("Minutes late", "0")
  expect tab.is_visible("Everything fits")
}

test "a late dinner is tested against each photographer's hours" {
  tab = open_tab("/")
  tab.type("Minutes late", "65")
  tab.type("Block that runs late", "Dinner")
  expect tab.texts(css(".findings li")) == [
    "All of First dance",
    "Dinner has 5 min outside Ines’s hours",
    "Dinner has 1 h 5 min outside Sam’s hours",
  ]
}

test "a delay isn't saved" {
  tab = open_tab("/")
  tab.type("Minutes late", "90")
  tab.reload()
  expect tab.value("Minutes late") == "0"
}

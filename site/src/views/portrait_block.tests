import test_tabs { css, open_tab }

with test_tabs

// A part of the sample's block of family portraits.
pub fn family(selector: Str) -> Text { css(`section[aria-label="Family portraits"] ` + selector) }

test "the family portraits are listed in running order, with their times" {
  tab = open_tab("/")
  expect tab.texts(family(".portrait time"))[..5] == ["4:30", "4:33", "4:36", "4:39", "4:43"]
  expect tab.texts(family(".portrait b"))[..4]
    == ["With Nani", "Four generations", "Maya’s family", "Flower girl and page boy"]
  expect tab.texts(family(".portrait small"))[0] == "Maya, Tom, Nani"
  expect tab.texts(family("hgroup p")) == ["4:25–5:13 pm · St Mary’s · Ines"]
}

test "the figures compare the running order with the one that was entered" {
  tab = open_tab("/")
  expect tab.texts(css(".figures dd")) == [
    "45 75 in your order",
    "1 h 12 min 3 h 46 min in your order",
    "4:49 pm 5:17 pm in your order",
    "48 min 56 min in your order",
  ]
}

test "under a delay, each portrait says whether it's left out or after sunset" {
  tab = open_tab("/")
  tab.type("Minutes late", "90")
  golden = `section[aria-label="Golden hour"]`
  expect tab.texts(css("{golden} .portrait time")) == ["6:42", "–", "6:51", "–", "–"]
  expect tab.texts(css("{golden} .badge"))
    == ["After sunset", "Left out", "After sunset", "Left out", "Left out"]
  expect tab.texts(css(".portrait:has(.badge.danger) b")) == ["Walking the meadow"]
}

test "the chart has a line for each person, from their call until they're free" {
  tab = open_tab("/")
  expect tab.texts(family(".stay .name"))[..5] == ["Maya", "Tom", "Nani", "Dev", "Mina"]
  expect tab.count(family(".stay .name")) == 15

  // Ollie is in two portraits, from 4:39 to 4:49, in a block that runs from 4:25 to 5:13.
  ollie = family(".stay:nth-of-type(7)")
  expect tab.texts("{ollie} time") == ["4:30", "4:49"]
  expect tab.attribute("{ollie} .wait", "style") == "left: 10.417%; width: 39.583%;"
  expect tab.attribute("{ollie} .wait + .picture", "style") == "left: 29.167%; width: 8.333%;"
  expect tab.count("{ollie} .picture") == 2
}

test "the photographer can go back to the order that she entered" {
  tab = open_tab("/")
  tab.click(family(".segmented button:last-child"))
  expect tab.texts(family(".portrait b"))[..2] == ["Maya’s parents", "Tom’s parents"]
  expect tab.texts(css(".figures dd")) == ["75", "3 h 46 min", "5:17 pm", "56 min"]
  tab.click(family(".segmented button:first-child"))
  expect tab.texts(family(".portrait b"))[0] == "With Nani"
}

test "moving one portrait by hand leaves the others in the order that was showing" {
  tab = open_tab("/")
  var expected = tab.texts(family(".portrait b"))
  expected.swap(0, 1)
  tab.focus(family("li:first-child > button"))
  for key in ["space", "down", "space"] { tab.press(key) }
  expect tab.texts(family(".portrait b")) == expected
  expect tab.texts(family(".segmented [aria-pressed=true]")) == ["Your order"]
}

import test_tabs { css, open_tab, role }
import ../testing/reading { family }
import ../testing/steps { give_head_start }

with test_tabs

test "the family portraits are listed in running order, with their times" {
  tab = open_tab("/")
  expect tab.texts(family(".portrait time"))[..5] == ["4:30", "4:33", "4:36", "4:39", "4:43"]
  expect tab.texts(family(".portrait b"))[..4]
    == ["With Nani", "Four generations", "Maya’s family", "Flower girl and page boy"]
  expect tab.texts(family(".portrait small"))[0] == "Maya, Tom, Nani"
  expect tab.texts(family("hgroup p")) == ["4:25–5:13 pm · St Mary’s · Ines"]
}

test "the figures compare the running order with the one that was entered" {
  tab = open_tab("/")
  expect tab.texts(css(".figures dd")) == [
    "45 75 in your order",
    "1 h 12 min 3 h 46 min in your order",
    "4:49 pm 5:17 pm in your order",
    "48 min 56 min in your order",
  ]
}

test "under a delay, each portrait says whether it's left out or after sunset" {
  tab = open_tab("/")
  tab.type("Minutes late", "90")
  golden = `section[aria-label="Golden hour"]`
  expect tab.texts(css("{golden} .portrait time")) == ["6:42", "–", "6:51", "–", "–"]
  expect tab.texts(css("{golden} .badge"))
    == ["After sunset", "Left out", "After sunset", "Left out", "Left out"]
  expect tab.texts(css(".portrait:has(.badge.danger) b")) == ["Walking the meadow"]
}

test "the chart has a line for each person, from their call until they're free" {
  tab = open_tab("/")
  expect tab.texts(family(".stay .name"))[..5] == ["Maya", "Tom", "Nani", "Dev", "Mina"]
  expect tab.count(family(".stay .name")) == 15

  // Ollie is in two portraits, from 4:39 to 4:49, in a block that runs from 4:25 to 5:13.
  ollie = family(".stay:nth-of-type(7)")
  expect tab.texts("{ollie} time") == ["4:30", "4:49"]
  expect tab.attribute("{ollie} .wait", "style") == "left: 10.417%; width: 39.583%;"
  expect tab.attribute("{ollie} .wait + .picture", "style") == "left: 29.167%; width: 8.333%;"
  expect tab.count("{ollie} .picture") == 2
}

test "the chart reaches back to a call that's before its block, and the figures stay" {
  tab = open_tab("/")
  figures = tab.texts(css(".figures dd"))
  give_head_start(tab, "Grandpa Joe", 15)
  tab.click(role(:tab, "Portraits"))
  expect tab.texts(css(".figures dd")) == figures and figures[2].starts_with("4:49 pm")

  // The chart now runs from 4:20 to 5:13.
  (nani, joe) = (family(".stay:nth-of-type(4)"), family(".stay:nth-of-type(8)"))
  expect tab.texts("{joe} :is(.name, time)") == ["Grandpa Joe", "4:20", "4:49"]
  expect tab.attribute("{joe} .wait", "style") == "left: 0%; width: 54.717%;"
  expect tab.texts("{nani} :is(.name, time)") == ["Nani", "4:25", "4:39"]
  expect tab.attribute("{nani} .wait", "style") == "left: 9.434%; width: 26.415%;"
  expect tab.attribute("{nani} .wait + .picture", "style") == "left: 18.868%; width: 5.66%;"

  tab.click("Call times")
  calls = tab.texts(css("tbody tr")).filter(line => line.contains("Family portraits"))
  expect calls[0] == "4:20 pm Grandpa Joe Family portraits St Mary’s 4:43 pm 4:49 pm"
  expect calls[1].starts_with("4:25 pm")
}

test "the chart doesn't call anyone before the ceremony is over, however late that runs" {
  tab = open_tab("/")
  give_head_start(tab, "Nani", 30)
  tab.click(role(:tab, "Portraits"))
  nani = family(".stay:nth-of-type(4) :is(.name, time)")
  expect tab.texts(nani) == ["Nani", "4:15", "4:39"]
  tab.type("Minutes late", "20")
  expect tab.texts(nani) == ["Nani", "4:35", "4:49"]
}

test "the photographer can go back to the order that she entered" {
  tab = open_tab("/")
  tab.click(family(".segmented button:last-child"))
  expect tab.texts(family(".portrait b"))[..2] == ["Maya’s parents", "Tom’s parents"]
  expect tab.texts(css(".figures dd")) == ["75", "3 h 46 min", "5:17 pm", "56 min"]
  tab.click(family(".segmented button:first-child"))
  expect tab.texts(family(".portrait b"))[0] == "With Nani"
}

test "moving one portrait by hand leaves the others in the order that was showing" {
  tab = open_tab("/")
  var expected = tab.texts(family(".portrait b"))
  expected.swap(0, 1)
  tab.focus(family("li:first-child > button"))
  for key in ["space", "down", "space"] { tab.press(key) }
  expect tab.texts(family(".portrait b")) == expected
  expect tab.texts(family(".segmented [aria-pressed=true]")) == ["Your order"]
}

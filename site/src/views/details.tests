import test_tabs { css, open_tab, role }

with test_tabs

test "a required portrait that an edit pushes out is named above every tab" {
  tab = open_tab("/")
  expect tab.count(css(".required-notice")) == 0
  tab.click("Change Veil in the low sun")
  tab.type("Minutes at the camera", "60")
  tab.click("Save")
  for name in ["Call times", "Run sheets", "People", "Places", "Portraits"] {
    tab.click(role(:tab, name))
    expect tab.texts(css(".required-notice")) == ["Required, but left out: Walking the meadow"]
  }
}

test "a long list of losses is counted" {
  tab = open_tab("/")
  tab.click("Change Dinner")
  tab.type("Starts", "16:40")
  tab.click("Save")

  // The eight required family portraits go. The blocks that were to come later wait for dinner.
  expect tab.texts(css(".findings h3"))[0] == "Required, but left out (8)"
  expect tab.texts(css(".required-notice"))[0].ends_with(", and 5 more")
}

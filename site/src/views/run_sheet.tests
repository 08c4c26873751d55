import test_tabs { css, open_tab }

with test_tabs

test "the second shooter's sheet has only their own blocks, and when to leave for each" {
  tab = open_tab("/")
  tab.click("Run sheets")
  expect tab.texts(css(".run-sheet[data-crew=second] li")) == [
    "1:00 pm Tom gets ready Priory Hotel, until 1:50 pm",
    "With Tom, Jack, Marcus",
    "2:10 pm First look Priory Hotel, until 2:40 pm",
    "With Maya, Tom",
    "3:15 pm Leave for St Mary’s, 15 min away",
    "3:30 pm Ceremony St Mary’s, until 4:15 pm",
    "4:25 pm Leave for Orchard Barn, 20 min away",
    "4:45 pm Drinks reception Orchard Barn, until 5:45 pm",
    "7:00 pm Dinner Orchard Barn, until 8:15 pm",
  ]
}

test "the lead's sheet has a line to tick for each portrait that there's time for" {
  tab = open_tab("/")
  tab.click("Run sheets")
  expect tab.texts(css(".to-tick"))[3]
    == "4:39 Flower girl and page boy (optional) Maya, Tom, Mina, Ollie"
  expect tab.count(css(".to-tick")) == 19
  tab.type("Minutes late", "90")
  expect tab.count(css(".to-tick")) == 10
}

test "a printout says what's left out and what delay it assumes" {
  tab = open_tab("/")
  tab.click("Run sheets")
  tab.type("Minutes late", "90")
  expect tab.is_visible("Minutes late")
  tab.set_printing(true)
  expect tab.is_visible("Required, but left out (1)") and tab.is_visible("Walking the meadow")
  expect tab.is_visible("These times assume that Ceremony runs 1 h 30 min late.")
  expect tab.is_visible("Ines’s day") and not tab.is_visible("Minutes late")
}

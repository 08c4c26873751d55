import test_tabs { css, open_tab }
import ../rules/groups { with_two_groups }
import ../testing/reading { calls_of, chips, times }
import ../testing/steps { open_on }

with test_tabs

test "new coverage waits for its photographer to arrive, and says so" {
  tab = open_tab("/")
  tab.click("Add a block")
  tab.click("New block: Coverage")
  tab.type("Title", "Cake")
  tab.type("Starts", "16:50")
  tab.type("Minutes", "15")
  tab.type("Place", "Priory Hotel")
  tab.type("Shot by", "Sam")
  tab.paste("Who has to be there", "Zoe,")
  tab.click("Save")

  // Sam is at the barn until 5:45, and the hotel is 25 minutes from there.
  expect times(tab)[6] == "6:10–6:25 pm"
  tab.click("Change Cake")
  expect tab.texts(css("dialog .explanation"))
    == ["It can’t start until 6:10 pm, after Drinks reception and 25 min of travel."]
}

test "bringing dinner forward squeezes the portraits before it, and says why" {
  tab = open_tab("/")
  tab.click("Change Dinner")
  tab.type("Starts", "18:00")
  tab.click("Save")
  expect tab.texts(css("[data-heading=required_dropped] li"))
    == ["Veil in the low sun", "Walking the meadow"]
  expect tab.texts(css(".explanation")) == ["It has to end by 6:00 pm, for Dinner."]
}

test "changing a block of portraits keeps them" {
  tab = open_tab("/")
  tab.click("Change Golden hour")
  tab.type("Title", "  ")
  tab.type("Shot by", "Ines and Sam")
  tab.click("Save")
  expect tab.count(css(`section[aria-label="Portraits"] .portrait`)) == 5
  expect tab.is_visible("5:45–6:24 pm · Orchard Barn · Ines and Sam")
}

test "a block with no start or too few minutes isn't saved" {
  tab = open_tab("/")
  for (field, text) in [("Starts", ""), ("Minutes", "5"), ("Minutes", "")] {
    tab.click("Change First look")
    tab.type(field, text)
    tab.click("Save")
    tab.click("Cancel")
  }

  expect tab.is_disabled("Undo")
}

test "removing the block that's running late ends the delay, and can be undone" {
  tab = open_tab("/")
  tab.type("Block that runs late", "Family portraits")
  tab.type("Minutes late", "90")
  tab.click("Change Family portraits")
  tab.click("Remove block")
  expect tab.is_visible("Removed Family portraits and its 14 portraits. Undo brings it back.")
  expect tab.value("Minutes late") == "0" and tab.is_visible("Everything fits")
  tab.click("Undo")
  expect tab.count(css(".portrait")) == 19
}

test "a new block of portraits is empty until it's given one" {
  tab = open_tab("/")
  tab.click("Add a block")
  tab.click("New block: Portraits")
  tab.click("Save")
  expect times(tab)[4] == "No portraits yet"
  tab.click("Add a portrait to Portraits")
  tab.click("Save")
  expect times(tab)[4] == "4:15–4:23 pm"
}

test "with every block removed, the page still shows the hours and can start again" {
  tab = open_tab("/")
  for title in tab.texts(css(".block-row b")) {
    tab.click("Change {title}")
    tab.click("Remove block")
  }

  expect tab.is_visible("Add a block of portraits to the timeline, and then list its groups here.")
  tab.click("Add a block")
  tab.click("New block: Fixed event")
  tab.click("Save")
  expect times(tab) == ["12:30–1:00 pm"]
  expect tab.texts(css(".thresholds li")) == ["Even at 2 h, the delay costs nothing"]
}

test "opening any block and saving it changes nothing" {
  tab = open_tab("/")
  for title in tab.texts(css(".block-row b")) {
    tab.click("Change {title}")
    tab.click("Save")
  }

  expect tab.is_disabled("Undo") and tab.count(css("dialog")) == 0
}

test "a block that's marked as needing daylight is tested against sunset" {
  tab = open_tab("/")
  tab.click("Change Dinner")
  tab.click("Needs daylight")
  tab.click("Save")
  expect tab.texts(css(".findings li")) == ["Dinner has 1 h 15 min after sunset"]
}

test "a block that's squeezed out says what it ran into" {
  tab = open_tab("/")
  for (start, reason) in [
    ("15:10", "It has to end by 3:15 pm, for Ceremony and 15 min of travel."),
    ("21:30", "It has to end by 8:15 pm, when Sam’s hours end."),
  ] {
    tab.click("Change First look")
    tab.type("Starts", start)
    tab.click("Save")
    expect times(tab).has("No time for it")
    expect tab.texts(css(".findings li")) == ["All of First look"]
    tab.click("Change First look")
    expect tab.texts(css("dialog .explanation")) == [reason]
    tab.click("Cancel")
  }
}

test "coverage that names a group waits for its guests, and calls each of them" {
  tab = open_on(with_two_groups(), 0)
  expect times(tab)[5] == "4:45–5:45 pm"
  tab.click("Change Drinks reception")
  tab.paste("Who has to be there", "mum and dad,")
  tab.click("Save")
  expect times(tab)[5] == "5:33–6:33 pm"

  tab.click("Change Drinks reception")
  expect chips(tab) == ["Mum and Dad"] and tab.count(css("dialog [role=alert]")) == 0
  tab.click("Cancel")
  tab.click("Call times")
  expect calls_of(tab, "Drinks") == [
    "5:33 pm Anjali Drinks reception Orchard Barn 5:38 pm 6:33 pm",
    "5:33 pm Raj Drinks reception Orchard Barn 5:38 pm 6:33 pm",
  ]
}

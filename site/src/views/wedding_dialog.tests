import test_tabs { css, open_blank_tab, open_tab }
import ../testing/reading { times }
import ../testing/steps { save_details }

with test_tabs

test "once the clocks have gone back, the golden hour is in the dark" {
  tab = open_tab("/")
  save_details(tab, [("Date", "2027-10-31")])
  expect tab.is_visible("Sunset 4:45 pm") and tab.is_visible("Sunday, October 31, 2027 · Bath")
  expect tab.texts(css("[data-heading=daylight] li")).has("Under the apple trees")
}

test "sunset is in the town's own time, wherever the browser is" {
  tab = open_blank_tab()
  tab.set_time_zone("Asia/Tokyo")
  tab.visit("/")
  for (town, sunset) in [
    ("New York", "8:31 pm"), ("Sydney", "4:54 pm"), ("Reykjavík", "12:04 am"),
  ] {
    save_details(tab, [("Date", "2027-06-21"), ("Nearest town", town)])
    expect tab.texts(css(".sunset-time")) == ["Sunset {sunset}"]
  }
}

test "every town has an afternoon or evening sunset in December" {
  set_time_limit(120s)
  tab = open_tab("/")
  tab.click("Date and hours")
  tab.type("Date", "2027-12-21")
  for town in Town.all {
    tab.type("Nearest town", town.label)
    hint = tab.texts(css("dialog small"))[0]
    expect hint.ends_with(" pm.")
      and [2, 3, 4, 5, 6, 7, 8].any(hour => hint.contains(" at {hour}:"))
  }
}

test "a sunset that's typed in is used until it's cleared" {
  tab = open_tab("/")
  save_details(tab, [("Sunset at the venue", "18:20")])
  expect tab.texts(css(".findings li")) == ["Silhouette on the hill"]
  save_details(tab, [("Sunset at the venue", "")])
  expect tab.is_visible("Sunset 6:30 pm")
}

test "a sunset that's typed in outlasts a change of date" {
  tab = open_tab("/")
  save_details(tab, [("Sunset at the venue", "18:30")])
  save_details(tab, [("Date", "2027-12-11")])
  expect tab.is_visible("Sunset 6:30 pm") and tab.is_visible("Everything fits")
  save_details(tab, [("Sunset at the venue", "")])
  expect tab.is_visible("Sunset 4:01 pm")
  expect tab.texts(css(".findings h3")) == ["Loses daylight (13)", "Optional, left out (6)"]
}

test "the day is tested against the hours booked" {
  tab = open_tab("/")
  save_details(tab, [
    ("Lead photographer booked from", "13:00"),
    ("Lead photographer until", "20:45"),
  ])
  expect times(tab)[0] == "1:00–2:20 pm"
  expect tab.texts(css(".findings li")) == ["First dance is cut by 15 min"]
}

test "hours can run past midnight, but not backward" {
  tab = open_tab("/")
  save_details(tab, [("Second shooter until", "11:00")])
  expect tab.count(css("dialog [role=alert]")) == 1
  tab.type("Second shooter until", "01:00")
  tab.click("Save")
  expect tab.texts(css(".crew-lane .lane-label"))[1] == "Sam 1:00 pm–1:00 am"
}

test "hours from the morning until midnight say that they begin in the morning" {
  tab = open_tab("/")
  save_details(tab, [
    ("Lead photographer booked from", "10:00"),
    ("Lead photographer until", "00:00"),
  ])
  expect tab.texts(css(".crew-lane .lane-label"))[0] == "Ines 10:00 am–12:00 am"
}

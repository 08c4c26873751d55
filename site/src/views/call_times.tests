import test_tabs { BrowserTab, css, open_tab, wait }

with test_tabs

fn calls_of(tab: BrowserTab, name: Str) -> List<Text> {
  tab.type(css("input[type=search]"), name)
  wait(1s)
  tab.texts(css("tbody tr"))
}

test "a guest has a row for each call, in order of time" {
  tab = open_tab("/")
  tab.click("Call times")
  expect calls_of(tab, "Zoe") == [
    "12:30 pm Zoe Maya gets ready Priory Hotel 12:35 pm 1:50 pm",
    "4:55 pm Zoe Family portraits St Mary’s 5:04 pm 5:10 pm",
  ]
}

test "a guest's message has all of their calls" {
  tab = open_tab("/")
  tab.click("Call times")
  _ = calls_of(tab, "Marcus")
  tab.click(css("tbody tr:nth-child(1 of :has(button)) button"))
  expect tab.copied() == """
    Hello Marcus! Here’s when we need you for photos:
    1:00 pm at Priory Hotel, for Tom gets ready. You’re free by 1:50 pm.
    5:00 pm at St Mary’s, for Family portraits. You’re free by 5:13 pm.
    """
}

test "the download has every call, whatever is being searched for" {
  tab = open_tab("/")
  tab.click("Call times")
  _ = calls_of(tab, "Zoe")
  tab.click("Download for a spreadsheet")
  lines = tab.downloads()[0].text().lines().map(line => Text(line))
  expect lines.size == 1 + 4 + 3 + 2 + 15 + 2 + 2
  expect lines.has("4:30 pm,Dev,Family portraits,St Mary’s,4:36 pm,4:39 pm")
}

test "calls follow a delay, and say so on the page, in a message and in a file" {
  tab = open_tab("/")
  tab.click("Call times")
  tab.type("Minutes late", "20")
  expect calls_of(tab, "Dev") == ["4:40 pm Dev Family portraits St Mary’s 4:46 pm 4:49 pm"]
  expect tab.is_visible("These times assume that Ceremony runs 20 min late.")
  tab.click("Copy a message for Dev")
  expect (tab.copied() else "").ends_with("These times assume that Ceremony runs 20 min late.")
  tab.click("Download for a spreadsheet")
  expect tab.downloads()[0].name == "Call times if Ceremony runs 20 min late.csv"

  tab.click("Back to on time")
  expect calls_of(tab, "Dev") == ["4:30 pm Dev Family portraits St Mary’s 4:36 pm 4:39 pm"]
}

test "a guest who's left in no picture is named below the table" {
  tab = open_tab("/")
  tab.click("Change Maya’s family")
  tab.click("Remove portrait")
  tab.click("Call times")
  expect tab.texts(css(".uncalled")) == ["Not called, since they’re in no picture: Dev."]
}

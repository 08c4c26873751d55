import test_tabs { css, open_tab, role }
import ../rules/call_sheet { with_drawn_head_starts }
import ../rules/groups { with_two_groups }
import ../testing/drawn { drawn_wedding, timetable_of }
import ../testing/reading { calls_of }
import ../testing/steps { add_group, add_list, give_head_start, open_on, put_in, start_wedding }

with test_tabs

test "a guest has a row for each call, in order of time" {
  tab = open_tab("/")
  tab.click("Call times")
  expect calls_of(tab, "Zoe") == [
    "12:30 pm Zoe Maya gets ready Priory Hotel 12:35 pm 1:50 pm",
    "4:55 pm Zoe Family portraits St Mary’s 5:04 pm 5:10 pm",
  ]
}

test "a guest's message has all of their calls" {
  tab = open_tab("/")
  tab.click("Call times")
  _ = calls_of(tab, "Marcus")
  tab.click(css("tbody tr:nth-child(1 of :has(button)) button"))
  expect tab.copied() == """
    Hello Marcus! Here’s when we need you for photos:
    1:00 pm at Priory Hotel, for Tom gets ready. You’re free by 1:50 pm.
    5:00 pm at St Mary’s, for Family portraits. You’re free by 5:13 pm.
    """
}

test "the download has every call, whatever is being searched for" {
  tab = open_tab("/")
  tab.click("Call times")
  _ = calls_of(tab, "Zoe")
  tab.click("Download for a spreadsheet")
  lines = tab.downloads()[0].text().lines().map(line => Text(line))
  expect lines.size == 1 + 4 + 3 + 2 + 15 + 2 + 2
  expect lines.has("4:30 pm,Dev,Family portraits,St Mary’s,4:36 pm,4:39 pm")
}

test "calls follow a delay, and say so on the page, in a message and in a file" {
  tab = open_tab("/")
  tab.click("Call times")
  tab.type("Minutes late", "20")
  expect calls_of(tab, "Dev") == ["4:40 pm Dev Family portraits St Mary’s 4:46 pm 4:49 pm"]
  expect tab.is_visible("These times assume that Ceremony runs 20 min late.")
  tab.click("Copy a message for Dev")
  expect (tab.copied() else "").ends_with("These times assume that Ceremony runs 20 min late.")
  tab.click("Download for a spreadsheet")
  expect tab.downloads()[0].name == "Call times if Ceremony runs 20 min late.csv"

  tab.click("Back to on time")
  expect calls_of(tab, "Dev") == ["4:30 pm Dev Family portraits St Mary’s 4:36 pm 4:39 pm"]
}

test "a guest who's left in no picture is named below the table" {
  tab = open_tab("/")
  tab.click("Change Maya’s family")
  tab.click("Remove portrait")
  tab.click("Call times")
  expect tab.texts(css(".uncalled")) == ["Not called, since they’re in no picture: Dev."]
}

test "the table, the printout, the file and a message all have the calls that are proved" {
  set_time_limit(120s)
  (seed, late, has_head_starts) =
    each((1, 0, false), (2, 20, false), (3, 45, false), (4, 0, true), (5, 20, true))
  drawn = drawn_wedding(seed)
  wedding = if has_head_starts { with_drawn_head_starts(drawn, seed) } else { drawn }
  rows = call_rows(timetable_of(wedding, late), wedding)
  cells = rows.map(row => {
    (first_picture, released) = (clock.show(row.first_picture), clock.show(row.released))
    [clock.show(row.at), row.guest, row.block, row.place, first_picture, released]
  })

  tab = open_on(wedding, late)
  tab.click("Call times")
  expect tab.texts(css("tbody tr")) == cells.map(line => line.join(" "))

  tab.click("Download for a spreadsheet")
  expect tab.downloads()[0].text().lines()[1..].map(line => Text(line))
    == cells.map(line => line.join(","))

  // The last row's guest may have earlier calls too.
  guest = rows[rows.size - 1].guest
  tab.click(css("tbody tr:nth-last-child(1 of :has(button)) button"))
  told =
    (tab.copied() else "").lines().filter(line => line.contains("free by")).map(line => Text(line))
  expect told == cells.filter(line => line[1] == guest).map(line => {
    "{line[0]} at {line[3]}, for {line[2]}. You’re free by {line[5]}."
  })

  tab.set_printing(true)
  expect tab.texts(css("tbody tr")) == cells.map(line => line.join(" "))
}

// On a screen, a long data table may draw only the rows that are in view.
test "a long call sheet is printed in full" {
  tab = open_tab("/")
  start_wedding(tab, "Ada and Lin")
  lines = List.filled_by(10, line => List.filled_by(30, i => "Guest {line}-{i}").join(", "))
  add_list(tab, lines.map(line => line[..]), at_once: true)
  expect tab.count(css(".portrait:not(.is-dropped)")) == 10
  tab.click("Call times")
  tab.set_printing(true)
  expect tab.texts(css("tbody tr")).count(line => line.contains("Guest ")) == 300
}

// On time, Bo is called at 3:20 pm. Five minutes late, Ann's portrait goes and Bo's is at 3:10.
test "a guest whom a delay brings before their on-time call is named, unless their head start covers it" {
  tab = open_tab("/")
  start_wedding(tab, "Ada and Lin")
  add_list(tab, ["Long: Ann (optional)", "Short: Bo"])
  tab.click("Your order")
  tab.click("Change Long")
  tab.type("Minutes at the camera", "20")
  tab.click("Save")
  tab.click("Change Dinner")
  tab.type("Starts", "15:30")
  tab.click("Save")

  tab.click("Call times")
  tab.type("Block that runs late", "Family portraits")
  for (late, count) in [("0", 0), ("20", 0), ("5", 1)] {
    tab.type("Minutes late", late)
    expect tab.count(css(".needed-sooner")) == count
  }

  expect tab.texts(css(".needed-sooner"))
    == ["With this delay, their on-time calls wouldn’t bring these guests in time: Bo."]

  for (head_start, count) in [(10, 1), (15, 0)] {
    give_head_start(tab, "Bo", head_start)
    tab.click("Call times")
    expect tab.count(css(".needed-sooner")) == count
  }
}

test "a call sheet that's printed during a search says that it leaves calls out" {
  tab = open_tab("/")
  tab.click("Call times")
  _ = calls_of(tab, "Zoe")
  tab.set_printing(true)
  expect tab.is_visible("Only 2 of the 28 calls are listed here, because of a search or a filter.")
}

test "however the table is narrowed, the paper has every call or says how many it has" {
  set_time_limit(120s)
  (search, block) = each(("", ""), ("St Mary", ""), ("", "Golden hour"), ("Tom", "First look"))
  tab = open_tab("/")
  tab.click("Call times")
  if not block.is_empty() {
    tab.click("Filter by Block")
    tab.click(css("label:has([type=checkbox])", showing: block))
    tab.press("escape")
  }

  _ = calls_of(tab, search)
  tab.set_printing(true)
  printed = tab.texts(css("tbody tr")).size
  expect (printed == 28) == (search.is_empty() and block.is_empty())
  notice = "Only {printed} of the 28 calls are listed here, because of a search or a filter."
  expect tab.is_visible(notice) == (printed < 28)
}

test "a group's message has each guest's calls under their name, whatever is searched for" {
  tab = open_on(with_two_groups(), 0)
  tab.click("Call times")
  expect tab.texts(css("tbody tr")).size == 28
  _ = calls_of(tab, "Zoe")
  tab.click("Copy a message for Mum and Dad")
  expect tab.copied() == """
    Hello Mum and Dad! Here’s when we need you for photos:

    Anjali:
    12:30 pm at Priory Hotel, for Maya gets ready. You’re free by 1:50 pm.
    4:25 pm at St Mary’s, for Family portraits. You’re free by 5:01 pm.

    Raj:
    4:30 pm at St Mary’s, for Family portraits. You’re free by 5:01 pm.
    """
}

test "a group's message follows a delay and says so, and names a guest who isn't needed" {
  tab = open_on(with_two_groups(), 20)
  put_in(tab, "Mum and Dad", "Bo,")
  tab.click(role(:tab, "Portraits"))
  tab.click("Change Maya’s family")
  tab.paste("Leave out", "Bo,")
  tab.click("Save")
  tab.click("Call times")
  tab.click("Copy a message for Mum and Dad")
  expect tab.copied() == """
    Hello Mum and Dad! Here’s when we need you for photos:

    Anjali:
    12:30 pm at Priory Hotel, for Maya gets ready. You’re free by 1:50 pm.
    4:35 pm at St Mary’s, for Family portraits. You’re free by 5:11 pm.

    Raj:
    4:40 pm at St Mary’s, for Family portraits. You’re free by 5:11 pm.

    Bo isn’t needed for photos.

    These times assume that Ceremony runs 20 min late.
    """
}

test "a guest who's in a group twice over is in its message once, and an empty group has none" {
  tab = open_on(with_two_groups(), 0)
  put_in(tab, "Maya’s side", "Raj,")
  add_group(tab, "Cousins", "")
  tab.click("Call times")
  tab.click("Copy a message for Maya’s side")
  headings = (tab.copied() else "").lines()[1..].filter(line => line.ends_with(":")).join(" ")
  expect headings == "Anjali: Raj: Priya: Dev: Mina: Nani:"
  expect tab.is_disabled("Copy a message for Cousins")

  tab.set_printing(true)
  expect not tab.is_visible("Copy one message for a group:")
}

test "a head start moves its guest's calls, and no other call, block, figure or threshold" {
  tab = open_tab("/")
  planned = css(".block-row small, .figures, .portrait, .thresholds li")
  day = tab.texts(planned)
  tab.click("Call times")
  others = tab.texts(css("tbody tr")).filter(line => not line.contains("Zoe"))

  give_head_start(tab, "Zoe", 15)
  tab.click(role(:tab, "Portraits"))
  expect tab.texts(planned) == day
  tab.click("Call times")
  expect tab.texts(css("tbody tr")).filter(line => not line.contains("Zoe")) == others
  expect others.size == 26
  expect calls_of(tab, "Zoe") == [
    "12:15 pm Zoe Maya gets ready Priory Hotel 12:35 pm 1:50 pm",
    "4:40 pm Zoe Family portraits St Mary’s 5:04 pm 5:10 pm",
  ]
}

test "a message has the earlier calls in the same words, on time and under a delay" {
  tab = open_tab("/")
  give_head_start(tab, "Marcus", 30)
  tab.click("Call times")
  _ = calls_of(tab, "Marcus")
  tab.click(css("tbody tr:nth-child(1 of :has(button)) button"))
  expect tab.copied() == """
    Hello Marcus! Here’s when we need you for photos:
    12:30 pm at Priory Hotel, for Tom gets ready. You’re free by 1:50 pm.
    4:30 pm at St Mary’s, for Family portraits. You’re free by 5:13 pm.
    """

  tab.type("Minutes late", "20")
  tab.click(css("tbody tr:nth-child(1 of :has(button)) button"))
  expect tab.copied() == """
    Hello Marcus! Here’s when we need you for photos:
    12:30 pm at Priory Hotel, for Tom gets ready. You’re free by 1:50 pm.
    4:40 pm at St Mary’s, for Family portraits. You’re free by 5:23 pm.
    These times assume that Ceremony runs 20 min late.
    """
}

test "a group's message and the spreadsheet have each guest's own head start" {
  tab = open_tab("/")
  give_head_start(tab, "Helen", 10)
  add_group(tab, "Tom’s side", "Helen, George,")
  tab.click("Call times")
  tab.click("Copy a message for Tom’s side")
  expect tab.copied() == """
    Hello Tom’s side! Here’s when we need you for photos:

    Helen:
    4:30 pm at St Mary’s, for Family portraits. You’re free by 4:58 pm.

    George:
    4:40 pm at St Mary’s, for Family portraits. You’re free by 4:58 pm.
    """

  tab.click("Download for a spreadsheet")
  expect tab.downloads()[0]
    .text()
    .lines()
    .has("4:30 pm,Helen,Family portraits,St Mary’s,4:46 pm,4:58 pm")
}

// Each of her calls but the first waits for the block before it, and for any trip from there.
test "with the longest head start, the bride is still never called to two places at once" {
  tab = open_tab("/")
  give_head_start(tab, "Maya", 30)
  tab.click("Call times")
  expect calls_of(tab, "Maya").filter(line => line.contains("pm Maya ")) == [
    "12:00 pm Maya Maya gets ready Priory Hotel 12:35 pm 1:50 pm",
    "1:50 pm Maya First look Priory Hotel 2:15 pm 2:40 pm",
    "4:15 pm Maya Family portraits St Mary’s 4:30 pm 5:10 pm",
    "5:33 pm Maya Golden hour Orchard Barn 5:50 pm 6:24 pm",
    "8:15 pm Maya First dance Orchard Barn 8:30 pm 9:00 pm",
  ]
}

test "the search finds a guest in any spelling" {
  tab = open_tab("/")
  tab.click("People")
  tab.type("Name of Dev", each("Dev O'Neill", "Dev O’Neill"))
  tab.click("Call times")
  for typed in ["Dev O'Neill", "Dev O’Neill", "Dev\u{a0} O", "De\u{200b}v"] {
    expect calls_of(tab, typed).map(row => row.first_bytes(11)) == ["4:30 pm Dev"]
  }
}

import test_tabs { css, open_tab }
import ../rules/blocks { Shooter }
import ../rules/clock
import ../testing/drawn { drawn_wedding, timetable_of }
import ../testing/steps { open_on }

with test_tabs

test "the second shooter's sheet has only their own blocks, and when to leave for each" {
  tab = open_tab("/")
  tab.click("Run sheets")
  expect tab.texts(css(".run-sheet[data-crew=second] li")) == [
    "1:00 pm Tom gets ready Priory Hotel, until 1:50 pm",
    "With Tom, Jack, Marcus",
    "2:10 pm First look Priory Hotel, until 2:40 pm",
    "With Maya, Tom",
    "3:15 pm Leave for St Mary’s, 15 min away",
    "3:30 pm Ceremony St Mary’s, until 4:15 pm",
    "4:25 pm Leave for Orchard Barn, 20 min away",
    "4:45 pm Drinks reception Orchard Barn, until 5:45 pm",
    "7:00 pm Dinner Orchard Barn, until 8:15 pm",
  ]
}

test "the lead's sheet has a line to tick for each portrait that there's time for" {
  tab = open_tab("/")
  tab.click("Run sheets")
  expect tab.texts(css(".to-tick"))[3]
    == "4:39 Flower girl and page boy (optional) Maya, Tom, Mina, Ollie"
  expect tab.count(css(".to-tick")) == 19
  tab.type("Minutes late", "90")
  expect tab.count(css(".to-tick")) == 10
}

test "a printout says what's left out and what delay it assumes" {
  tab = open_tab("/")
  tab.click("Run sheets")
  tab.type("Minutes late", "90")
  expect tab.is_visible("Minutes late")
  tab.set_printing(true)
  expect tab.is_visible("Required, but left out (1)") and tab.is_visible("Walking the meadow")
  expect tab.is_visible("These times assume that Ceremony runs 1 h 30 min late.")
  expect tab.is_visible("Ines’s day") and not tab.is_visible("Minutes late")
}

// The sheets are printed on separate pages, and each photographer carries only their own.
test "each printed sheet times or names as lost every required portrait of its photographer's" {
  set_time_limit(120s)
  (seed, late) = each((1, 0), (2, 20), (3, 45), (5, 120))
  wedding = drawn_wedding(seed)
  timetable = timetable_of(wedding, late)
  tab = open_on(wedding, late)
  tab.click("Run sheets")
  tab.set_printing(true)

  for shooter in Shooter.all {
    sheet = ".run-sheet[data-crew={shooter.name}]"
    own = wedding.blocks.filter(block => block.crew.includes(shooter))
    lost = own
      .flat_map(block => block.portraits().list())
      .filter(portrait => portrait.is_required and not timetable.takes(portrait.id))
    named = tab.texts(css("{sheet} .lost span")).filter(line => not line.starts_with("All of"))
    expect named.sorted() == lost.map(portrait => portrait.title).sorted()
    expect tab.is_visible(css("{sheet} .assumed")) == (late > 0)

    shots = timetable.bookings
      .filter(booking => booking.block.crew.includes(shooter))
      .flat_map(booking => booking.shots)
      .sorted_by(shot => shot.start)
    timed = shots.filter_map(shot => "{clock.digits(shot.start)} Portrait {Int(try shot.portrait)}")
    ticks = tab.texts(css("{sheet} .to-tick"))
    expect ticks.map(line => line.words().list()[..3].join(" ")) == timed
  }
}

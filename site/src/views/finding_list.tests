import test_tabs { BrowserTab, css, open_tab, role }
import ../rules/blocks { Block, BlockId }
import ../rules/clock { Minute }
import ../rules/fixtures { at, block, coverage }
import ../rules/groups { with_two_groups }
import ../rules/sample
import ../testing/drawn { drawn_wedding, timetable_of }
import ../testing/reading { calls_of, family, listed_under, people_in, time_of }
import ../testing/steps {
  add_group, add_list, open_on, paste_list, put_in, save_details, start_wedding,
}

with test_tabs

// A new wedding whose Family portraits start at 3:00 pm, with three that are required and one
// that's optional.
fn ada_and_lin(dinner: Str) -> BrowserTab {
  tab = open_tab("/")
  start_wedding(tab, "Ada and Lin")
  add_list(tab, [
    "Parents: Couple, Ann, Bob",
    "Family: Couple, Ann, Bob, Cat, Dan",
    "Friends: Couple, Eve, Fay",
    "Cousins: Couple, Cat, Dan, Eve, Fay (optional)",
  ])
  tab.click("Change Dinner")
  tab.type("Starts", dinner)
  tab.click("Save")
  tab
}

// As in "3:05 Friends".
fn taken(tab: BrowserTab) -> List<Text> {
  times = tab.texts(family(".portrait:not(.is-dropped) time"))
  titles = tab.texts(family(".portrait:not(.is-dropped) b"))
  List.filled_by(times.size, i => "{times[i]} {titles[i]}")
}

test "an optional portrait doesn't cost a required one its place before dinner" {
  tab = ada_and_lin("15:14")
  expect taken(tab) == ["3:05 Friends", "3:08 Parents", "3:11 Family"]
  expect tab.texts(css(".findings li")) == ["Cousins"]
  expect listed_under(tab, :optional_dropped) == ["Cousins"]
}

test "an optional portrait doesn't cost a required one its daylight" {
  tab = ada_and_lin("18:00")
  save_details(tab, [("Sunset at the venue", "15:14")])
  expect taken(tab)[..3] == ["3:05 Friends", "3:08 Parents", "3:11 Family"]
  expect tab.texts(css(".findings li")) == ["Cousins"]
}

test "an optional portrait doesn't cost a required one its place when the block runs late" {
  tab = ada_and_lin("15:44")
  tab.type("Block that runs late", "Family portraits")
  tab.type("Minutes late", "30")
  expect taken(tab) == ["3:35 Friends", "3:38 Parents", "3:41 Family"]
  expect tab.texts(css(".findings li")) == ["Cousins"]
  expect listed_under(tab, :optional_dropped) == ["Cousins"]
}

test "the photographer's own order is followed even where it loses a required portrait" {
  tab = ada_and_lin("15:14")
  tab.click(family(".segmented button:last-child"))
  expect taken(tab) == ["3:05 Parents", "3:08 Family"]
  expect listed_under(tab, :required_dropped) == ["Friends"]
  expect listed_under(tab, :optional_dropped) == ["Cousins"]
}

// The sample, in which Sam covers Dress in place of Drinks reception. It needs Maya, so even with
// no optional portraits it can't start until 4:57.
fn with_dress(sam_leaves: Minute) -> BrowserTab {
  var wedding = sample.wedding()
  wedding.second.until = sam_leaves
  wedding.remove_block(BlockId(36))
  dress = block(wedding.new_id(), at(16, 30), coverage(20, [1]), crew: :second, place: 22)
  wedding.put_block(Block { ..dress, title: "Dress" })

  tab = open_on(wedding, 0)
  expect listed_under(tab, :required_dropped) == ["All of Dress"]
  expect tab.is_visible("5:45–6:24 pm · Orchard Barn · Ines")
  tab
}

test "a block that has no time at all turns no optional portrait away" {
  tab = with_dress(at(16, each(15, 57)))
  expect tab.texts(family("hgroup p")) == ["4:25–5:13 pm · St Mary’s · Ines"]
  expect taken(tab).size == 14 and listed_under(tab, :optional_dropped) == []
}

test "a block that has one minute isn't held up by an optional portrait" {
  tab = with_dress(at(16, 58))
  expect tab.texts(family("hgroup p")) == ["4:25–4:57 pm · St Mary’s · Ines"]
  expect taken(tab).size == 8 and listed_under(tab, :optional_dropped).size == 6
}

test "two hours late, the sample loses just the required portraits that it must" {
  tab = open_tab("/")
  tab.type("Minutes late", "120")
  expect listed_under(tab, :required_dropped) == [
    "Maya’s parents",
    "Wedding party",
    "Under the apple trees",
    "Veil in the low sun",
    "Walking the meadow",
  ]
  expect taken(tab).any(line => line.ends_with(" Tom’s parents"))
}

test "every required portrait that's left out is named, on the screen and on each printout" {
  set_time_limit(120s)
  (seed, late) = each((1, 0), (2, 20), (3, 45), (4, 70), (5, 120))
  wedding = drawn_wedding(seed)
  timetable = timetable_of(wedding, late)
  left_out = wedding.portraits().filter(portrait => not timetable.takes(portrait.id))
  lost = left_out.filter(portrait => portrait.is_required).map(portrait => portrait.title).sorted()
  expect not lost.is_empty()

  tab = open_on(wedding, late)
  named = listed_under(tab, :required_dropped).filter(line => not line.starts_with("All of"))
  expect named.sorted() == lost
  expect tab.texts(css(".portrait:has(.badge.danger) b")).sorted() == lost
  expect tab.count(css(".portrait.is-dropped")) == left_out.size

  for name in ["Call times", "Run sheets"] {
    tab.click(role(:tab, name))
    tab.set_printing(true)
    expect lost.filter(title => not tab.is_visible(css(".findings li", text: title))) == []

    // A list that scrolls on the screen would be cut off on paper.
    (list, box) = (tab.bounding_box(css(".findings")), tab.bounding_box(css(".board > aside")))
    expect list.y + list.height <= box.y + box.height
    tab.set_printing(false)
  }
}

test "two required portraits with the same title are both listed" {
  tab = ada_and_lin("15:05")
  add_list(tab, ["Parents: Couple, Eve"])
  expect listed_under(tab, :required_dropped).sorted()
    == ["Family", "Friends", "Parents", "Parents"]
}

// Cousins was pasted as a guest, and has been turned into a group.
fn with_empty_cousins() -> BrowserTab {
  tab = open_on(with_two_groups(), 0)
  paste_list(tab, ["Little ones: Couple with Cousins"])
  expect tab.texts(css(".new-names")) == ["New guests: Cousins"]
  tab.click("Add 1 portrait")
  expect tab.is_visible("Everything fits")
  tab.click("People")
  tab.click("Turn Cousins into a group")
  tab.click(role(:tab, "Portraits"))
  tab
}

test "a portrait with an empty group is planned, and the group is listed until it has a guest" {
  tab = with_empty_cousins()
  expect people_in(tab, "Little ones") == "Maya, Tom" and time_of(tab, "Little ones") == "5:01"
  expect tab.texts(css(".findings h3, .findings li")) == ["Empty groups (1)", "Cousins"]
  expect not tab.is_visible("Everything fits")
  tab.click("Call times")
  expect not tab.texts(css("tbody tr, .uncalled")).any(line => line.contains("Cousins"))

  put_in(tab, "Cousins", "Mina, Ollie,")
  expect tab.is_visible("Everything fits") and listed_under(tab, :empty_groups) == []
  tab.click(role(:tab, "Portraits"))
  expect time_of(tab, "Little ones") == "4:43"
  expect tab.texts(family("hgroup p")) == ["4:25–5:15 pm · St Mary’s · Ines"]
  tab.click("Call times")
  expect calls_of(tab, "Mina") == ["4:25 pm Mina Family portraits St Mary’s 4:33 pm 4:45 pm"]
}

test "an empty group is on each printout" {
  tab = with_empty_cousins()
  for name in ["Call times", "Run sheets"] {
    tab.click(role(:tab, name))
    tab.set_printing(true)
    expect tab.is_visible("Empty groups (1)")
      and tab.is_visible(css(".findings li", text: "Cousins"))
    tab.set_printing(false)
  }
}

test "an empty group doesn't color the slider" {
  tab = open_tab("/")
  before = tab.texts(css(".thresholds li"))
  tab.click("People")
  add_group(tab, "Cousins", "")
  expect tab.is_visible("Everything fits")

  tab.click("Change Drinks reception")
  tab.paste("Who has to be there", "Cousins,")
  tab.click("Save")
  expect listed_under(tab, :empty_groups) == ["Cousins"]
  expect tab.texts(css(".thresholds li")) == before
  expect tab.count(css(".strip [data-severity=fine]")) == 6
}

import test_tabs { BrowserTab, css, open_blank_tab, open_tab }
import ../testing/reading { times }

with test_tabs

fn bar(title: Str) -> Text { css(`.bar[aria-label^="` + title + `"]`) }

// Presses the middle of the target and moves it by this many minutes, without letting go.
fn pull(tab: BrowserTab, target: Str, minutes: Int) {
  (box, track) = (tab.bounding_box(target), tab.bounding_box(css("#day-track")))
  tab.point_at(target, box.width / 2.0, box.height / 2.0)
  tab.pointer_down()
  x = box.x + box.width / 2.0 + track.width * F64(minutes) / 600.0
  tab.point_at(css("#day-track"), x - track.x, box.y + box.height / 2.0 - track.y)
}

test "a block is dragged along the day, and stays there" {
  tab = open_tab("/")
  pull(tab, bar("First look"), 21)
  expect times(tab)[2] == "2:30–3:00 pm"
  tab.pointer_up()
  expect tab.count(css("dialog")) == 0
  tab.reload()
  expect times(tab)[2] == "2:30–3:00 pm"
}

test "a block that's dragged too near the ceremony is cut short to leave time for the drive" {
  tab = open_tab("/")
  pull(tab, bar("First look"), 45)
  expect times(tab)[2] == "2:55–3:15 pm"
  expect tab.texts(css(".findings li")) == ["First look is cut by 10 min"]
}

test "Escape puts a dragged block or delay back" {
  tab = open_tab("/")
  before = times(tab)
  for target in [bar("First look"), css(".is-asked-about .delay-handle")] {
    pull(tab, target, 30)
    expect times(tab) != before
    tab.press("escape")
    tab.pointer_up()
    expect times(tab) == before
  }
}

test "the ceremony can't be moved, but its delay can be stretched" {
  tab = open_tab("/")
  pull(tab, bar("Ceremony"), 30)
  tab.pointer_up()
  tab.press_in(bar("Ceremony"), "right")
  expect times(tab)[3] == "3:30–4:15 pm"

  pull(tab, css(".is-asked-about .delay-handle"), 20)
  tab.pointer_up()
  expect times(tab)[3..5] == ["3:30–4:35 pm", "4:35–5:23 pm"]
  expect tab.value("Minutes late") == "20"
}

test "coverage is lengthened by its end, and holds up whoever is needed next" {
  tab = open_tab("/")
  pull(tab, bar("Tom gets ready") + " .length-handle", 30)
  tab.pointer_up()
  expect times(tab)[1..3] == ["1:00–2:20 pm", "2:20–2:50 pm"]
  expect tab.attribute(css(".held-up"), "data-tip") == "Meant for 2:10 pm"
}

test "the arrow keys move a block past another, and with Shift they resize it" {
  tab = open_tab("/")
  tab.focus(bar("Drinks"))
  for _ in 0..5 { tab.press("left") }
  tab.press("shift+right")
  expect tab.texts(css(".block-row b"))[4] == "Drinks reception"
  expect times(tab)[4] == "4:35–5:40 pm"
}

test "a delay marks the lost time, the dark portraits and each block's losses" {
  tab = open_tab("/")
  tab.type("Minutes late", "90")
  expect tab.attribute(css(".lost-time"), "style") == "left: 33.333%; width: 66.667%;"
  expect tab.count(css(".shot")) == 10 and tab.count(css(".shot.is-dark")) == 2
  expect tab.texts(css(".block-row .count")) == [
    "Optional, left out: 6",
    "Short of time: 1",
    "Required, but left out: 1",
    "Loses daylight: 2",
    "Optional, left out: 2",
  ]
}

test "a drag is one step to undo, and can be redone" {
  tab = open_tab("/")
  expect tab.is_disabled("Undo")
  pull(tab, bar("First look"), 20)
  tab.point_at(css("#day-track"), 10.0, 10.0)
  tab.pointer_up()
  moved = times(tab)

  tab.click("Undo")
  expect times(tab)[2] == "2:10–2:40 pm" and tab.is_disabled("Undo")
  tab.press("ctrl+shift+z")
  expect times(tab) == moved and tab.is_disabled("Redo")
}

test "a click opens a block, but the end of a short drag doesn't" {
  tab = open_tab("/")
  tab.point_at(bar("Drinks"), 10.0, 10.0)
  tab.pointer_down()
  tab.point_at(bar("Drinks"), 22.0, 10.0)
  tab.pointer_up()
  expect times(tab)[5] != "4:45–5:45 pm" and tab.count(css("dialog")) == 0
  tab.click(bar("Drinks"))
  expect tab.value("Title") == "Drinks reception"
}

test "a finger drags a block on a phone" {
  tab = open_blank_tab()
  tab.add_touch_screen()
  tab.resize(390, 800)
  tab.visit("/")
  twenty_minutes = tab.bounding_box(css("#day-track")).width / 30.0
  tab.finger_down(bar("Tom gets ready"), 5.0, 10.0)
  tab.finger_move(bar("Tom gets ready"), 5.0 + twenty_minutes, 10.0)
  tab.finger_up()
  expect times(tab)[1] == "1:20–2:10 pm" and tab.count(css("dialog")) == 0
}

test "a delay in a block of portraits comes between the gathering and the first picture" {
  tab = open_tab("/")
  tab.type("Block that runs late", "Family portraits")
  tab.type("Minutes late", "10")
  expect times(tab)[4] == "4:25–5:23 pm"
  expect tab.attribute(css(".lost-time"), "style") == "left: 8.621%; width: 17.241%;"
  expect tab.attribute(bar("Family") + " .shot:first-of-type", "style")
    == "left: 25.862%; width: 5.172%;"
}

test "a block that's dragged earlier while a delay holds it up is saved earlier" {
  tab = open_tab("/")
  tab.type("Minutes late", "60")
  pull(tab, bar("Family"), -10)
  tab.pointer_up()
  tab.click("Back to on time")
  tab.click("Change Family portraits")
  expect tab.value("Starts") == "16:15"
}

// What's in the browser after a drag that's made with the ceremony this late. The drag is undone.
fn saved_by_drag(tab: BrowserTab, late: Int, target: Str, minutes: Int) -> Text? {
  tab.type("Minutes late", "{late}")
  pull(tab, target, minutes)
  tab.pointer_up()
  saved = tab.stored(:local, "wedding")
  tab.click("Undo")
  saved
}

// The delays hold these blocks up, and the longer one cuts the drinks short.
test "a drag saves the same change under a delay as it does on time" {
  set_time_limit(120s)
  target = each(bar("Drinks") + " .length-handle", bar("Drinks"), bar("Family"), bar("Golden"))
  tab = open_tab("/")
  for minutes in [-15, 20] {
    on_time = saved_by_drag(tab, 0, target, minutes)
    for late in [45, 105] { expect saved_by_drag(tab, late, target, minutes) == on_time }
  }
}

// Presses the middle of the target, and lets go 12 pixels straight below it.
fn slip(tab: BrowserTab, target: Str) {
  box = tab.bounding_box(target)
  tab.point_at(target, box.width / 2.0, box.height / 2.0)
  tab.pointer_down()
  tab.point_at(target, box.width / 2.0, box.height / 2.0 + 12.0)
  tab.pointer_up()
}

fn set_field(tab: BrowserTab, title: Str, field: Str, text: Str) {
  tab.click("Change {title}")
  tab.type(field, text)
  tab.click("Save")
}

test "the edge of coverage that's cut short adds to what was asked for, or shortens what's drawn" {
  (minutes, saved, shown, cut) = each(
    (10, "130", "2:10–3:15 pm", "First look is cut by 1 h 5 min"),
    (-10, "55", "2:10–3:05 pm", ""),
    (0, "120", "2:10–3:15 pm", "First look is cut by 55 min"),
  )

  tab = open_tab("/")
  set_field(tab, "First look", "Minutes", "120")
  tab.reload()
  edge = bar("First look") + " .length-handle"
  if minutes == 0 {
    slip(tab, edge)
  } else {
    pull(tab, edge, minutes)
    tab.pointer_up()
  }

  expect times(tab)[2] == shown and tab.texts(css(".findings li")).join("") == cut
  expect tab.is_disabled("Undo") == (minutes == 0)
  tab.click("Change First look")
  expect tab.value("Minutes") == saved
}

test "the keys shorten what coverage asks for, and its edge shortens what it gets" {
  tab = open_tab("/")
  set_field(tab, "First look", "Minutes", "120")
  tab.press_in(bar("First look"), "shift+left")
  expect times(tab)[2] == "2:10–3:15 pm"
  expect tab.texts(css(".findings li")) == ["First look is cut by 50 min"]
  tab.click("Change First look")
  expect tab.value("Minutes") == "115"
  tab.click("Cancel")

  pull(tab, bar("First look") + " .length-handle", -5)
  tab.pointer_up()
  expect times(tab)[2] == "2:10–3:10 pm" and tab.is_visible("Everything fits")
  tab.click("Change First look")
  expect tab.value("Minutes") == "60"
}

test "a block that's held up isn't saved later by a drag to the left, or by a slip" {
  tab = open_tab("/")
  set_field(tab, "Family portraits", "Starts", "16:00")
  before = tab.stored(:local, "wedding")
  expect times(tab)[4] == "4:15–5:03 pm"
  slip(tab, bar("Family"))
  pull(tab, bar("Family"), -5)
  tab.pointer_up()
  expect tab.stored(:local, "wedding") == before

  pull(tab, bar("Family"), 10)
  tab.pointer_up()
  expect times(tab)[4] == "4:25–5:13 pm"
}

test "a slip on another block's Delay tab leaves the delay that's showing" {
  tab = open_tab("/")
  tab.type("Minutes late", "20")
  tab.hover(bar("First look"))
  tab.hover(css(".block-row:not(.is-asked-about):hover .delay-handle"))
  box = tab.bounding_box(css(".block-row:hover .delay-handle"))
  track = tab.bounding_box(css("#day-track"))
  tab.pointer_down()
  tab.point_at(
    css("#day-track"),
    box.x + box.width / 2.0 - track.x,
    box.y + box.height / 2.0 + 12.0 - track.y,
  )
  tab.pointer_up()
  expect times(tab)[3] == "3:30–4:35 pm" and tab.value("Minutes late") == "20"
}

test "a drag to the right isn't saved as one to the left after an Undo in the middle of it" {
  tab = open_tab("/")
  set_field(tab, "Drinks reception", "Starts", "16:35")
  tab.focus(bar("Drinks"))
  pull(tab, bar("Drinks"), 5)
  tab.press("ctrl+z")
  tab.pointer_up()
  expect times(tab)[5] == "4:45–5:45 pm"
}

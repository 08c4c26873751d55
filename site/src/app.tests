import random
import test_tabs { css, open_tab, role }
import ./rules/groups { with_two_groups }
import ./testing/reading { calls_of, family }
import ./testing/steps { add_list, open_on, paste_list, start_wedding }

with test_tabs

test "a first visit shows the sample day, in order" {
  tab = open_tab("/")
  expect tab.texts(css("h1")) == ["Maya & Tom"]
  expect tab.is_visible("Sunset 6:30 pm")
  expect tab.texts(css(".block-row small")) == [
    "12:30–1:50 pm", "1:00–1:50 pm", "2:10–2:40 pm", "3:30–4:15 pm", "4:25–5:13 pm", "4:45–5:45 pm",
    "5:45–6:24 pm", "7:00–8:15 pm", "8:25–9:00 pm",
  ]
}

// README.md walks through this one.
test "a day is planned from a pasted list to call times" {
  tab = open_tab("/")
  start_wedding(tab, "Ada & Lin")
  paste_list(tab, [
    "Parents: Couple, Mum, Dad",
    "Friends: Couple, Eve, Fay (optional)",
    "With Gran: Couple, Mum, Dad, Gran",
  ])
  expect tab.texts(css(".new-names")) == ["New guests: Mum, Dad, Eve, Fay, Gran"]
  tab.click("Add 3 portraits")
  tab.click("People")
  tab.type("Role of Gran", "Elderly")

  tab.click(role(:tab, "Portraits"))
  expect tab.texts(family("hgroup p")) == ["3:00–3:15 pm · The venue · Ines"]
  expect tab.texts(family(".portrait :is(time, b)"))
    == ["3:05", "With Gran", "3:09", "Parents", "3:12", "Friends"]
  tab.click("Call times")
  expect calls_of(tab, "Eve") == ["3:05 pm Eve Family portraits The venue 3:12 pm 3:15 pm"]
  expect calls_of(tab, "Gran") == ["3:00 pm Gran Family portraits The venue 3:05 pm 3:09 pm"]

  tab.type("Minutes late", "30")
  expect tab.texts(css(".block-row small"))[1] == "3:15–3:30 pm"
  expect calls_of(tab, "Gran") == ["3:15 pm Gran Family portraits The venue 3:20 pm 3:24 pm"]
}

test "a bar is drawn at its time, on a day that runs from noon to ten" {
  tab = open_tab("/")
  ceremony = tab.attribute(css(".block-row:nth-child(7) .bar"), "style")
  expect ceremony == "left: 35%; width: 7.5%;"
  expect tab.attribute(css(".backdrop .golden"), "style") == "left: 55%; width: 10%;"
  expect tab.attribute(css(".backdrop .night"), "style") == "left: 65%;"
  expect tab.attribute(css("[data-crew=second] .booked"), "style") == "left: 10%; width: 72.5%;"
  expect tab.attribute(css(".hours span", text: "3 pm"), "style") == "left: 30%;"
}

test "each photographer's lane shows their hours and their own travel" {
  tab = open_tab("/")
  expect tab.texts(css(".crew-lane .lane-label")) == ["Ines 12:30–9:15 pm", "Sam 1:00–8:15 pm"]
  expect tab.count(css(".trip")) == 4
  expect tab.count(css(`[data-crew=lead] [data-tip="Travel, 5:25–5:45 pm"]`)) == 1
  expect tab.count(css(`[data-crew=second] [data-tip="Travel, 4:25–4:45 pm"]`)) == 1
  expect tab.count(css("[data-crew=second] .busy")) == 5
}

test "every tab and dialog fits a phone" {
  tab = open_tab("/")
  tab.resize(360, 740)
  tab.type("Minutes late", "90")
  for name in ["Call times", "Run sheets", "People", "Places", "Portraits"] {
    tab.click(role(:tab, name))
    expect not tab.overflows_horizontally(css("html"))
  }

  for opener in [
    "Date and hours",
    "Change First look",
    "Change With Nani",
    "Paste a list into Golden hour",
  ] {
    tab.click(opener)
    expect not tab.overflows_horizontally(css("dialog"))
      and tab.bounding_box(css("dialog")).width < 360.0
    tab.click("Cancel")
  }
}

test "the groups, their dialog and their messages fit a phone" {
  tab = open_on(with_two_groups(), 0)
  tab.resize(360, 740)
  tab.click("People")
  expect tab.bounding_box("Name of Grandpa Joe").width > 200.0
  tab.click("Change the group Maya’s side")
  expect not tab.overflows_horizontally(css("dialog"))
  tab.type("Name", "Everyone on Maya’s side of the family who is coming from abroad")
  tab.click("Save")
  for name in ["People", "Call times"] {
    tab.click(role(:tab, name))
    expect not tab.overflows_horizontally(css("html"))
  }
}

test "on a phone, a guest's name, role and head start all have room to be read" {
  tab = open_tab("/")
  tab.click("People")
  menus: List<Text> = ["Role of Marcus", "Head start of Marcus"]
  widths = menus.map(menu => tab.bounding_box(menu).width)
  tab.resize(each(320, 360, 600), 740)
  expect menus.map(menu => tab.bounding_box(menu).width) == widths
  expect tab.bounding_box("Name of Marcus").width > 180.0
  expect not tab.overflows_horizontally(css("html"))
}

// A hundred portraits from twelve families of six, of which every other one is optional.
fn long_list() -> Text {
  var choices = random.new(7)
  lines = List.filled_by(100, line => {
    family = choices.below(12)
    names = List.filled_by(2 + choices.below(5), _ => "Guest {family}-{choices.below(6)}")
    "Couple, {names.join(", ")}{if line % 2 == 0 { " (optional)" } else { "" }}"
  })

  lines.join("\n")
}

test "a very long list is planned, and each portrait is either timed or reported" {
  tab = open_tab("/")
  tab.click("Change Dinner")
  tab.type("Starts", "21:00")
  tab.click("Save")
  add_list(tab, long_list().lines(), at_once: true)
  tab.type("Minutes late", "20")

  reported =
    tab.count(css("[data-heading$=_dropped] li")) - tab.count(css(".findings li", text: "All of"))
  expect reported > 0 and tab.count(css(".portrait.is-dropped")) == reported
  expect tab.count(css(".shot")) + reported == 119
}

test "clicking and typing at random never breaks the page" {
  set_time_limit(240s)
  tab = open_tab("/")
  tab.run_random_steps(80)
  expect not tab.is_visible(
    "The wedding that this browser had saved can’t be read, so this is the sample."
  )
}

import test_tabs { css, open_tab, role }

with test_tabs

test "a first visit shows the sample day, in order" {
  tab = open_tab("/")
  expect tab.texts(css("h1")) == ["Maya & Tom"]
  expect tab.is_visible("Sunset 6:30 pm")
  expect tab.texts(css(".block-row small")) == [
    "12:30–1:50 pm", "1:00–1:50 pm", "2:10–2:40 pm", "3:30–4:15 pm", "4:25–5:13 pm", "4:45–5:45 pm",
    "5:45–6:24 pm", "7:00–8:15 pm", "8:25–9:00 pm",
  ]
}

test "a bar is drawn at its time, on a day that runs from noon to ten" {
  tab = open_tab("/")
  ceremony = tab.attribute(css(".block-row:nth-child(7) .bar"), "style")
  expect ceremony == "left: 35%; width: 7.5%;"
}

test "each photographer's lane shows their hours and their own travel" {
  tab = open_tab("/")
  expect tab.texts(css(".crew-lane .lane-label")) == ["Ines 12:30–9:15 pm", "Sam 1:00–8:15 pm"]
  expect tab.count(css(".trip")) == 4
  expect tab.count(css(`[data-crew=lead] [data-tip="Travel, 5:25–5:45 pm"]`)) == 1
  expect tab.count(css(`[data-crew=second] [data-tip="Travel, 4:25–4:45 pm"]`)) == 1
  expect tab.count(css("[data-crew=second] .busy")) == 5
}

test "every tab and dialog fits a phone" {
  tab = open_tab("/")
  tab.resize(360, 740)
  tab.type("Minutes late", "90")
  for name in ["Call times", "Run sheets", "People", "Places", "Portraits"] {
    tab.click(role(:tab, name))
    expect not tab.overflows_horizontally(css("html"))
  }

  for opener in [
    "Date and hours",
    "Change First look",
    "Change With Nani",
    "Paste a list into Golden hour",
  ] {
    tab.click(opener)
    expect not tab.overflows_horizontally(css("dialog"))
      and tab.bounding_box(css("dialog")).width < 360.0
    tab.click("Cancel")
  }
}

import test_tabs { BrowserTab, css, open_tab, role }
import ../rules/groups { with_two_groups }
import ../rules/sample
import ../testing/reading {
  calls_of, chips, family, groups_listed, is_starred, listed_under, people_in, time_of,
}
import ../testing/steps {
  add_group, add_list, choose_from_menu, open_file, open_on, paste_list, start_wedding,
}

with test_tabs

test "a pasted list shows its new guests, and is added as one step" {
  tab = open_tab("/")
  tab.click("Paste a list into Family portraits")
  expect tab.is_disabled("Add 0 portraits")
  tab.type("One portrait to a line", "Couple, nani, Flo\nCousins: flo, Bo (optional)\n")
  expect tab.texts(css(".new-names")) == ["New guests: Flo, Bo"]
  tab.click("Add 2 portraits")

  expect tab.texts(family(".portrait b")).has("Maya, Tom, Nani, Flo")
  expect tab.attribute("Cousins is required", "aria-pressed") == "false"
  tab.click("Undo")
  expect tab.count(family(".portrait")) == 14 and tab.count(family(".stay .name")) == 15
}

test "the lines that name nobody are counted and shown in order, and the rest can be added" {
  tab = open_tab("/")
  paste_list(tab, ["Bride’s side:", "Aunts: Couple, Flo", "", "-----", "Rings:", "First kiss:"])
  expect tab.texts(css(".skipped p")) == ["3 lines are skipped because they name nobody:"]
  expect tab.texts(css(".skipped li")) == ["Bride’s side:", "Rings:", "First kiss:"]
  expect tab.texts(css(".new-names")) == ["New guests: Flo"]
  tab.click("Add 1 portrait")
  expect tab.count(family(".portrait")) == 15 and tab.texts(family(".portrait b")).has("Aunts")
}

test "a skipped line becomes a portrait once it's given a name" {
  tab = open_tab("/")
  paste_list(tab, ["Bride’s side:", "Aunts: Couple, Flo", "", "-----", "Rings:", "First kiss:"])
  mended = tab.value("One portrait to a line").replace("Rings:", "Rings: Couple")
  tab.type("One portrait to a line", mended)
  expect tab.texts(css(".skipped p")) == ["2 lines are skipped because they name nobody:"]
  expect tab.texts(css(".skipped li")) == ["Bride’s side:", "First kiss:"]
  expect not tab.is_disabled("Add 2 portraits")
}

test "there's a notice if the only line is skipped, and none if it's a portrait" {
  tab = open_tab("/")
  paste_list(tab, ["Rings:"])
  expect tab.texts(css(".skipped p")) == ["1 line is skipped because it names nobody:"]
  expect tab.texts(css(".skipped li")) == ["Rings:"] and tab.is_disabled("Add 0 portraits")
  tab.type("One portrait to a line", "Aunts: Couple, Flo")
  expect tab.count(css(".skipped")) == 0
}

type Fate = added | shown | ignored

table Line    | pasted: Str            | fate: Fate {
  titled      | "Aunts: Couple, Flo"   | :added
  untitled    | "2. Zoe and Marcus"    | :added
  other_name  | "李"                   | :added
  heading     | "Bride’s side:"        | :shown
  bulleted    | "• Rings:"             | :shown
  other_title | "戒指:"                | :shown
  number      | "3."                   | :shown
  separators  | "Cake: , & ;"          | :shown
  mark        | "(optional)"           | :shown
  marked      | "Confetti: (optional)" | :shown
  blank       | " "                    | :ignored
  rule        | "-----"                | :ignored
  brackets    | "(…)"                  | :ignored
}

type Lines = List<Line> where it.size <= 8

fn expect_each_line_accounted_for(lines: [Line]) {
  tab = open_tab("/")
  paste_list(tab, lines.map(line => line.pasted))
  shown = lines.filter(line => line.fate == :shown).map(line => Text(line.pasted))
  expect tab.texts(css(".skipped li")) == shown

  added = lines.count(line => line.fate == :added)
  button = "Add {added.with_noun("portrait", "portraits")}"
  expect tab.is_disabled(button) == (added == 0)
  if added > 0 { tab.click(button) }
  expect tab.count(family(".portrait")) == 14 + added
}

test "each line with a letter or a digit is added or shown as skipped, and never both" (
  lines: Lines,
) {
  set_time_limit(120s)
  expect_each_line_accounted_for(lines)
}

test "a line that's nothing but the mark is shown as skipped" {
  expect_each_line_accounted_for([:mark])
}

test "a list with every kind of line twice over loses none of them" {
  expect_each_line_accounted_for(Line.all.list() + Line.all.list())
}

test "a mark in a title makes the portrait optional, so that it gives way to a required one" {
  tab = open_tab("/")
  add_list(tab, ["Cousins (optional): Couple, Mina, Ollie"])
  tab.type("Minutes late", "85")
  expect listed_under(tab, :required_dropped) == []
  expect not is_starred(tab, "Cousins")
  left_out = listed_under(tab, :optional_dropped)
  expect left_out.size == 9 and left_out.has("Cousins")
  expect tab.texts(css(`.portrait:has([aria-label="Change Walking the meadow"]) time`)) == ["6:54"]
  expect listed_under(tab, :daylight).has("Walking the meadow")
}

test "a mark counts before a last full stop, and after a line's number" {
  tab = open_tab("/")
  paste_list(tab, ["Friends: Couple, Zoe (Optional).", "2. (optional) Couple, Marcus"])
  expect tab.texts(css(".new-names")) == []
  tab.click("Add 2 portraits")
  expect not is_starred(tab, "Friends") and people_in(tab, "Friends") == "Maya, Tom, Zoe"
  expect not is_starred(tab, "Maya, Tom, Marcus")
}

test "a mark on a heading or on one guest leaves the portrait required, with everyone in it" {
  tab = open_tab("/")
  paste_list(tab, ["Extras (optional):", "Godparents: Couple, Bo (optional), Cy"])
  expect tab.texts(css(".skipped li")) == ["Extras (optional):"]
  expect tab.texts(css(".new-names")) == ["New guests: Bo, Cy"]
  tab.click("Add 1 portrait")
  expect is_starred(tab, "Godparents") and people_in(tab, "Godparents") == "Maya, Tom, Bo, Cy"
}

test "a mark in a saved title or name stays there, and so does the star" {
  var saved = sample.wedding()
  draft = portrait_edits.PortraitDraft {
    block: BlockId(35),
    title: "Cousins (optional)",
    names: ["Zoe (optional)."],
  }

  portrait_edits.save(edit saved, draft)

  tab = open_on(saved, 0)
  add_list(tab, ["Friends: Zoe (optional)."])
  tab.reload()
  expect is_starred(tab, "Cousins (optional)")
  expect people_in(tab, "Cousins (optional)") == "Zoe (optional)."
  expect people_in(tab, "Friends") == "Zoe"
}

fn with_grown_ups() -> BrowserTab {
  tab = open_on(with_two_groups(), 0)
  paste_list(tab, [
    "Grown-ups: Couple with maya's side except Mina and Nani (optional)",
    "Maya and Mum and Dad",
  ])
  expect tab.count(css(".new-names, .unknown-names, .skipped")) == 0
  tab.click("Add 2 portraits")
  tab
}

test "a pasted list names groups and leaves guests out" {
  tab = with_grown_ups()
  expect not is_starred(tab, "Grown-ups") and time_of(tab, "Grown-ups") == "4:58"
  expect people_in(tab, "Grown-ups") == "Maya, Tom, Anjali, Raj, Priya, Dev"
  untitled = "Maya, Mum and Dad"
  expect is_starred(tab, untitled) and time_of(tab, untitled) == "5:04"
  expect people_in(tab, untitled) == "Maya, Anjali, Raj"
  expect tab.texts(family("hgroup p")) == ["4:25–5:19 pm · St Mary’s · Ines"]

  tab.click("Run sheets")
  sheet = tab.texts(css("[data-crew=lead] .to-tick"))
  expect sheet.has("4:58 Grown-ups (optional) Maya, Tom, Anjali, Raj, Priya, Dev")
  expect sheet.has("5:04 Maya, Mum and Dad Maya, Anjali, Raj")
  tab.click("Call times")
  expect calls_of(tab, "Dev") == ["4:30 pm Dev Family portraits St Mary’s 4:36 pm 5:01 pm"]
  expect calls_of(tab, "Nani") == ["4:25 pm Nani Family portraits St Mary’s 4:30 pm 4:39 pm"]
}

test "an unknown name that's left out is shown, and adds no guest" {
  tab = open_on(with_two_groups(), 0)
  paste_list(tab, ["Siblings: Maya’s side, Raj without Mum and Dad, Minna", "Later: except Dev"])
  expect tab.texts(css(".unknown-names")) == ["Unknown, so not left out: Minna"]
  expect tab.texts(css(".skipped li")) == ["Later: except Dev"]
    and tab.count(css(".new-names")) == 0
  tab.click("Add 1 portrait")
  expect people_in(tab, "Siblings") == "Priya, Dev, Mina, Nani"
  tab.click("People")
  expect tab.count(css("[aria-label=People] li")) == 15
}

test "a line can leave out a new guest whom a later line brings" {
  tab = open_on(with_two_groups(), 0)
  paste_list(tab, ["Small: Mum and Dad except flo", "Big: Couple, Flo"])
  expect tab.texts(css(".new-names, .unknown-names")) == ["New guests: Flo"]
  tab.click("Add 2 portraits")
  tab.click("Change Small")
  expect chips(tab, picker: "left-out-picker") == ["Flo"]
}

test "removing a group changes no picture's people or time, and one Undo brings it back" {
  tab = with_grown_ups()
  shown = css(".block-row small, .portrait time, .stay")
  (rows, times) = (tab.texts(css(".portrait .words")), tab.texts(shown))
  tab.click("People")
  groups = groups_listed(tab)
  tab.click("Remove the group Mum and Dad")
  expect groups_listed(tab) == ["Maya’s side Anjali, Raj, Priya, Dev, Mina, Nani 6 guests"]

  tab.click(role(:tab, "Portraits"))
  expect time_of(tab, "Maya, Anjali, Raj") == "5:04" and tab.texts(shown) == times
  expect tab.texts(css(".portrait .words"))
    == rows.map(row => row.replace("Maya, Mum and Dad ", ""))

  tab.click("Undo")
  expect tab.texts(css(".portrait .words")) == rows
  tab.click("People")
  expect groups_listed(tab) == groups
}

test "what a portrait names and leaves out is kept after a reload, and in a file" {
  tab = with_grown_ups()
  choose_from_menu(tab, "Save to a file")
  elsewhere = open_tab("/", browser: "another")
  open_file(elsewhere, tab.downloads()[0].body)
  tab.reload()
  for shown in [tab, elsewhere] {
    shown.click("Change Grown-ups")
    expect chips(shown) == ["Maya", "Tom", "Maya’s side"]
    expect chips(shown, picker: "left-out-picker") == ["Mina", "Nani"]
  }
}

test "Grandpa Joe is one guest, whatever the spaces in his name" {
  joe = each("Grandpa  Joe", "Grandpa\u{a0}Joe")
  tab = open_tab("/")
  paste_list(tab, ["Couple, {joe}, Marcus"])
  expect tab.texts(css(".new-names")) == []
  tab.click("Add 1 portrait")
  expect tab.texts(family("hgroup p")) == ["4:25–5:17 pm · St Mary’s · Ines"]
  tab.click("Call times")
  expect calls_of(tab, "Grandpa Joe")
    == ["4:35 pm Grandpa Joe Family portraits St Mary’s 4:43 pm 4:53 pm"]

  tab.click("People")
  tab.type("New person’s name", joe)
  tab.click("Add")
  expect tab.is_visible(
    "There’s already someone called Grandpa Joe. Add a surname to tell them apart."
  )
  expect tab.count(css("[aria-label=People] li")) == 15
}

test "an unseen space beside 'and' makes no new guest" {
  tab = open_tab("/")
  paste_list(tab, [each("Couple\u{a0}and Nani", "Couple and \u{200b}Nani")])
  expect tab.texts(css(".new-names")) == []
  tab.click("Add 1 portrait")
  expect tab.texts(family(".portrait b")).has("Maya, Tom, Nani")
}

test "a new guest who's pasted with both kinds of apostrophe is one guest" {
  tab = open_tab("/")
  paste_list(tab, ["Couple, Flo O'Neill", "Couple, Zoe, Flo O’Neill"])
  expect tab.texts(css(".new-names")) == ["New guests: Flo O'Neill"]
  tab.click("Add 2 portraits")
  tab.click("People")
  expect tab.texts(css("[aria-label=People] li small"))[15..] == ["2 portraits"]
}

test "'Couple' means those who are marked at the time, and doesn't follow later changes" {
  tab = open_tab("/")
  tab.click("People")
  tab.type("Role of Zoe", "The couple")
  add_group(tab, "Us", "the couple,")
  for title in ["Cake", "Toast"] {
    tab.click(role(:tab, "Portraits"))
    add_list(tab, ["{title}: Couple, Nani"])
    tab.click("People")
    tab.type("Role of Zoe", "Adult")
  }

  expect groups_listed(tab) == ["Us Maya, Tom, Zoe 3 guests"]
  tab.click(role(:tab, "Portraits"))
  expect people_in(tab, "Cake") == "Maya, Tom, Zoe, Nani"
  expect people_in(tab, "Toast") == "Maya, Tom, Nani"
}

test "while nobody is marked as the couple, they can't be left out, but can be a title" {
  tab = open_tab("/")
  start_wedding(tab, "Ada + Lin")
  paste_list(tab, ["Mum, Dad except the couple"])
  expect tab.is_disabled("Add 1 portrait")
  expect tab.texts(css("dialog .alert")) == [
    "New guests: Mum, Dad",
    "Nobody is marked as the couple yet. Mark them under People, or use their names.",
  ]

  tab.type("One portrait to a line", "Couple: Mum, Dad")
  tab.click("Add 1 portrait")
  expect people_in(tab, "Couple") == "Mum, Dad"
}

test "a portrait with nobody in it is given its time, and no warning" {
  tab = open_tab("/")
  add_list(tab, ["Raj except Raj"], into: "Golden hour")
  expect is_starred(tab, "Raj except Raj")
  expect tab.texts(css(".portrait :is(time, .words)"))[38..] == ["6:24", "Raj except Raj"]
  expect tab.is_visible("5:45–6:27 pm") and tab.is_visible("Everything fits")
}

test "'with' doesn't end a 'without'" {
  tab = open_tab("/")
  paste_list(tab, ["Maya without Tom, with Anjali"])
  expect tab.count(css("dialog .alert")) == 0
  tab.click("Add 1 portrait")
  expect people_in(tab, "Maya except Tom, Anjali") == "Maya"
}

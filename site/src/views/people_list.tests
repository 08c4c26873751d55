import test_tabs { BrowserTab, css, open_tab }
import ../testing/reading { calls_of, family }
import ../testing/steps { choose_from_menu, give_head_start, open_file, open_people, put_in }

with test_tabs

// The times of a guest's calls, as Call times has them.
fn call_times_of(tab: BrowserTab, name: Str) -> List<Text> {
  tab.click("Call times")
  calls_of(tab, name).map(line => Text(line.cut_text(" {name} ").0))
}

test "a guest who's marked as elderly has their pictures taken with the other early leavers" {
  tab = open_people()
  tab.type("Role of Marcus", "Elderly")
  tab.click("Portraits")
  first_eight = tab.texts(family(".portrait b"))[..8]
  expect first_eight.has("Groomsmen") and first_eight.has("Wedding party")
}

test "a new name shows in the guest's portraits" {
  tab = open_people()
  tab.type("Name of Nani", " Nani Shah ")
  tab.press("enter")
  tab.click("Portraits")
  expect tab.texts(family(".portrait small")).has("Maya, Tom, Nani Shah")
}

test "a name that's blank or taken is refused, and the old one comes back" {
  tab = open_people()
  tab.type("Name of Raj", "tom")
  tab.press("enter")
  expect tab.is_visible("There’s already someone called tom. Add a surname to tell them apart.")
  expect tab.value("Name of Raj") == "Raj"
  tab.click("Add")
  expect tab.is_visible("Everyone needs a name.") and tab.is_disabled("Undo")
}

test "a person is added once, however often Add is pressed" {
  tab = open_people()
  tab.type("New person’s name", "Baby Ivy")
  tab.type("New person’s role", "Child")
  for _ in 0..2 { tab.click("Add") }
  expect tab.value("Role of Baby Ivy") == "child"
  expect tab.texts(css("[aria-label=People] li small"))[14..] == ["2 portraits", "0 portraits"]
}

test "removing a guest takes them out of their portraits, which stay, also after a reload" {
  tab = open_people()
  tab.click("Remove Priya")
  expect tab.is_visible("Removed Priya, who was in 5 portraits. Undo brings them back.")
  tab.reload()
  expect tab.count(family(".portrait")) == 14
  expect tab.texts(family(".portrait small")).has("Maya, Zoe")
}

test "everyone can have a head start of up to 30 minutes, and starts with none" {
  tab = open_people()
  expect tab.texts(css(`[aria-label="Head start of Maya"] option`)) == [
    "No head start", "5 min sooner", "10 min sooner", "15 min sooner", "20 min sooner",
    "25 min sooner", "30 min sooner",
  ]

  expect tab.value("Head start of Maya") == "0"
  give_head_start(tab, "Dev", 30)
  expect tab.value("Head start of Dev") == "30" and tab.value("Head start of Mina") == "0"
  give_head_start(tab, "Dev", 0)
  expect call_times_of(tab, "Dev") == ["4:30 pm"]
}

test "a head start outlasts a new name, but doesn't pass to a group, or call anyone who's in no picture" {
  tab = open_people()
  give_head_start(tab, "Dev", 10)
  expect call_times_of(tab, "Dev") == ["4:20 pm"]
  tab.click("People")
  tab.type("Name of Dev", "Devan")
  tab.press("enter")
  expect call_times_of(tab, "Devan") == ["4:20 pm"]

  tab.click("People")
  tab.click("Turn Devan into a group")
  expect not tab.is_visible("Head start of Devan")
  put_in(tab, "Devan", "Flo,")
  expect call_times_of(tab, "Flo") == ["4:30 pm"]

  tab.click("People")
  tab.type("New person’s name", "Bo")
  tab.click("Add")
  give_head_start(tab, "Bo", 20)
  tab.click("Call times")
  expect tab.texts(css(".uncalled")) == ["Not called, since they’re in no picture: Bo."]
}

test "a head start is one step of Undo, and is saved in the browser and in a file" {
  set_time_limit(120s)
  tab = open_people()
  for minutes in [15, 5] { give_head_start(tab, "Zoe", minutes) }
  expect call_times_of(tab, "Zoe") == ["12:25 pm", "4:50 pm"]
  tab.click("People")
  tab.click("Undo")
  expect tab.value("Head start of Zoe") == "15"
  expect call_times_of(tab, "Zoe") == ["12:15 pm", "4:40 pm"]
  tab.reload()
  expect call_times_of(tab, "Zoe") == ["12:15 pm", "4:40 pm"]

  choose_from_menu(tab, "Save to a file")
  choose_from_menu(tab, "Show the sample")
  tab.click("Replace")
  expect call_times_of(tab, "Zoe") == ["12:30 pm", "4:55 pm"]
  open_file(tab, tab.downloads()[0].body)
  expect call_times_of(tab, "Zoe") == ["12:15 pm", "4:40 pm"]
}

test "a file with a head start that can't be chosen is refused" {
  minutes = each("7", "35", "-5")
  tab = open_people()
  give_head_start(tab, "Zoe", 15)
  choose_from_menu(tab, "Save to a file")
  open_file(tab, tab.downloads()[0].text().replace(`"head_start":15`, `"head_start":` + minutes))
  expect tab.is_visible("That isn’t a wedding that was saved from this page.")
  expect tab.value("Head start of Zoe") == "15"
}

test "a file from before head starts opens with every call as it was" {
  tab = open_tab("/")
  tab.click("Call times")
  calls = tab.texts(css("tbody tr"))
  choose_from_menu(tab, "Save to a file")
  give_head_start(tab, "Zoe", 15)
  older = tab.downloads()[0].text().replace(`,"head_start":0`, "")
  expect not older.contains("head_start")
  open_file(tab, older)
  tab.click("Replace")
  tab.click("Call times")
  expect tab.texts(css("tbody tr")) == calls
}

// What holds of every dialog while another tab is at work.
import test_tabs { BrowserTab, css, open_tab }
import ./file_menu { start_wedding }

with test_tabs

const replaced = "Another wedding is open now, so nothing here can be saved. Cancel to see it."

fn paste_into(tab: BrowserTab, block: Str, lines: [Str]) {
  tab.click("Paste a list into {block}")
  tab.type("One portrait to a line", lines.join("\n"))
  tab.click("Add {lines.size.with_noun("portrait", "portraits")}")
}

fn try_to_click(tab: BrowserTab, button: Str) {
  if not tab.is_disabled(button) { tab.click(button) }
}

test "a block's dialog leaves the next couple's block and portraits alone" {
  (tab, other) = (open_tab("/"), open_tab("/"))
  start_wedding(tab, "Ada & Lin")
  tab.click("Change Family portraits")
  tab.type("Title", "Ada’s family")
  start_wedding(other, "Bea & Cal")
  paste_into(other, "Family portraits", ["Couple, Mum", "Couple, Dad", "Couple, Gran"])

  try_to_click(tab, each("Remove block", "Save"))
  expect other.count(css(`section[aria-label="Family portraits"] .portrait`)) == 3
  expect tab.texts(css("dialog [role=alert]")) == [replaced]
    and tab.value("Title") == "Ada’s family"
}

test "a block isn't removed with a portrait that another tab has added" {
  (tab, other) = (open_tab("/"), open_tab("/"))
  tab.click("Change Golden hour")
  paste_into(other, "Golden hour", ["Couple, Nani"])
  try_to_click(tab, "Remove block")
  expect other.count(css(`section[aria-label="Golden hour"] .portrait`)) == 6
  expect tab.texts(css("dialog [role=alert]"))
    == ["Another tab has changed this block’s portraits. To remove it, cancel and open it again."]

  tab.click("Cancel")
  tab.click("Change Golden hour")
  tab.click("Remove block")
  expect other.count(css(".portrait")) == 14
}

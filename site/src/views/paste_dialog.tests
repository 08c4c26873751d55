import test_tabs { css, open_tab }
import ./portrait_block { family }

with test_tabs

test "a pasted list shows its new guests, and is added as one step" {
  tab = open_tab("/")
  tab.click("Paste a list into Family portraits")
  expect tab.is_disabled("Add 0 portraits")
  tab.type("One portrait to a line", "Couple, nani, Flo\nCousins: flo, Bo (optional)\n")
  expect tab.texts(css(".new-names")) == ["New guests: Flo, Bo"]
  tab.click("Add 2 portraits")

  expect tab.texts(family(".portrait b")).has("Maya, Tom, Nani, Flo")
  expect tab.attribute("Cousins is required", "aria-pressed") == "false"
  tab.click("Undo")
  expect tab.count(family(".portrait")) == 14 and tab.count(family(".stay .name")) == 15
}

test "a list stays in its dialog if another tab removes the block" {
  (tab, other) = (open_tab("/"), open_tab("/"))
  tab.click("Paste a list into Golden hour")
  tab.type("One portrait to a line", "Flo")
  other.click("Change Golden hour")
  other.click("Remove block")
  expect tab.is_visible("This block has been removed.") and tab.is_disabled("Add 1 portrait")
}

// Reads back what the page shows, for the tests of any view.
import test_tabs { BrowserTab, css, wait }
import ../rules/wording { Heading }

// Each block's times, from the top of the timeline down.
pub fn times(tab: BrowserTab) -> List<Text> { tab.texts(css(".block-row small")) }

pub fn listed_under(tab: BrowserTab, heading: Heading) -> List<Text> {
  tab.texts(css("[data-heading={heading.name}] li"))
}

// All that the Portraits tab and the timeline say of the day.
pub fn day_shown(tab: BrowserTab) -> List<Text> {
  tab.texts(css(".block-row small, .figures, .portrait, .stay"))
}

// A part of the sample's block of family portraits.
pub fn family(selector: Str) -> Text { css(`section[aria-label="Family portraits"] ` + selector) }

pub fn people_in(tab: BrowserTab, title: Str) -> Text {
  tab.texts(family(".portrait:has([aria-label=\"Change {title}\"]) small"))[0]
}

pub fn time_of(tab: BrowserTab, title: Str) -> Text {
  tab.texts(family(".portrait:has([aria-label=\"Change {title}\"]) time"))[0]
}

pub fn is_starred(tab: BrowserTab, title: Str) -> Bool {
  tab.attribute("{title} is required", "aria-pressed") == "true"
}

// Searches Call times, which has to be showing, and leaves the search there.
pub fn calls_of(tab: BrowserTab, name: Str) -> List<Text> {
  tab.type(css("input[type=search]"), name)
  wait(1s)
  tab.texts(css("tbody tr"))
}

// As in "Mum and Dad Anjali, Raj 2 guests".
pub fn groups_listed(tab: BrowserTab) -> List<Text> { tab.texts(css("[aria-label=Groups] li")) }

// The chips of the open dialog's first picker, or of its second.
pub fn chips(tab: BrowserTab, picker: Str = "people-picker") -> List<Text> {
  tab.texts(css(".field:has(#{picker}) .chip")).map(chip => Text(chip.trim_suffix(" ×")))
}

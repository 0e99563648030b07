// Reading the page, and pressing its buttons.
import test_tabs { BrowserTab, css }
import ../../share/ask { Priority }

// ## The desk

// The load, what's free, and the capacity.
pub fn readouts(tab: BrowserTab) -> List<Text> { tab.texts(css(".readouts strong")) }

// The lines of the ticks' bar, if it's there.
pub fn bar(tab: BrowserTab) -> List<Text> { tab.texts(css(".batch-bar [role=status] > *")) }

// The sensors on the logger's list, with their marks.
pub fn listed_sensors(tab: BrowserTab) -> List<Text> { tab.texts(css("td:first-child")) }

pub fn set_priority(tab: BrowserTab, title: Str, priority: Priority) {
  tab.click("Priority of {title}")
  tab.click(priority.label)
}

pub fn defer(tab: BrowserTab, title: Str, note: Str = "") {
  tab.click("Defer {title}")
  if not note.is_empty() { tab.type("Note for its author", note) }
  tab.click("Defer it")
}

// Leaves the dialog open, with the reason typed.
pub fn start_declining(tab: BrowserTab, title: Str, reason: Str) {
  tab.click("Decline {title}")
  tab.type("Reason", reason)
}

pub fn decline(tab: BrowserTab, title: Str, reason: Str) {
  start_declining(tab, title, reason)
  tab.click("Decline it")
}

// ## A request's form

pub const cannot_measure = "The car can't measure this request."
pub const no_rate = "Give each sensor a whole rate to see the cost."

pub fn pick_sensor(tab: BrowserTab, search: Str) {
  tab.type("Add a sensor", search)
  tab.press_in("Add a sensor", "enter")
}

// What each sensor's row says that it would add, or else what's wrong with it.
pub fn row_remarks(tab: BrowserTab) -> List<Text> { tab.texts(css(".need-fields .effect")) }

pub fn quoted_cost(tab: BrowserTab) -> List<Text> { tab.texts(css(".quote .total dd")) }

// All that the cost's panel says, apart from its figures. A screen reader has to hear every word
// of that as it changes, unless it only asks for a rate.
pub fn panel_words(tab: BrowserTab) -> Text {
  lines = tab.texts(css(".quote p"))
  expect lines.filter(line => line != no_rate) == tab.texts(css(".quote [role=status]"))
  lines.join(" ")
}

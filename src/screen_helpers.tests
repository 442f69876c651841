// What the tests of the questions screen share.
import test_tabs { BrowserTab, css }

// The selector of the panel that has a question.
pub fn panel(title: Str) -> Text { ".question[aria-label='{title}']" }

// Presses one of the buttons in a question's panel, such as "Personal".
pub fn choose(tab: BrowserTab, title: Str, label: Str) {
  tab.click(css("{panel(title)} button", text: label))
}

pub const repeat_button = "Same as last time for all"

pub fn confirm(tab: BrowserTab) { tab.click(css("dialog .primary")) }

pub fn use_repeat_button(tab: BrowserTab) {
  tab.click(repeat_button)
  confirm(tab)
}

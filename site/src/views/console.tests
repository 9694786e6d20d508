// Steps that the page tests share.
import test_tabs { BrowserTab, css, open_tab }
import ../rules/deadline { minute }
import ../simulation/night { Decision, Night, shift_start }

pub fn forward(tab: BrowserTab, minutes: Int) {
  for _ in 0..minutes / 10 { tab.click("Forward 10 minutes") }
}

// The page, some tens of minutes after 10:30 pm.
pub fn open_after(minutes: Int) -> BrowserTab {
  tab = open_tab("/")
  forward(tab, minutes)
  tab
}

// The night that the page should be showing, for a test to work out its own answers from.
pub fn night_after(minutes: Int, decisions: List<Decision> = []) -> Night {
  Night.replay(5, decisions, shift_start + minutes * minute)
}

pub fn text_of(tab: BrowserTab, selector: Str) -> Text { tab.texts(css(selector)).join(" | ") }

pub fn open_student(tab: BrowserTab, student: Int) {
  tab.click(css(".seat:nth-child({student + 1})"))
}

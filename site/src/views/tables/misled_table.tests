import test_tabs { BrowserTab, css }
import ../console { finish, forward, open_mended_night, open_records, row_of, search, text_of }

with test_tabs

// What the filter on "First told that" offers, with how many rows have each.
fn verdicts(tab: BrowserTab) -> Text {
  tab.click("Filter by First told that")
  offered = text_of(tab, "#records [popover] label")
  tab.press("escape")
  offered
}

// What a student's row has under "First told that" and "At".
fn first_told(tab: BrowserTab, name: Str) -> Text {
  search(tab, name)
  cells = text_of(tab, "#records tbody tr > :is(:nth-child(3), :nth-child(4))")
  search(tab, "")
  cells
}

test "what a student was first told isn't known until their earlier reports have been rerun" {
  set_time_limit(240s)
  tab = open_mended_night(60)
  open_records(tab, "Misled")
  expect text_of(tab, "#clock, [aria-selected=true] .badge") == "12:00 am | 92"
  expect first_told(tab, "Bruno Rossi") == "Not known yet | By 10:59 pm"
  expect first_told(tab, "Paloma Patel") == "Right code failed | 9:54 pm"
  expect first_told(tab, "Hugo Sato") == "Wrong code passed | 9:24 pm"
  expect verdicts(tab) == "Not known yet 73 | Right code failed 17 | Wrong code passed 2"

  forward(tab, 140)
  expect text_of(tab, "#clock, [aria-selected=true] .badge") == "2:20 am | 101"
  expect verdicts(tab).starts_with("Not known yet 36 | ")
  expect first_told(tab, "Bruno Rossi").starts_with("Not known yet | By ")
  forward(tab, 10)
  expect first_told(tab, "Bruno Rossi") == "Right code failed | 9:46 pm"

  finish(tab)
  expect text_of(tab, "[aria-selected=true] .badge") == "155"
  expect verdicts(tab) == "Right code failed 131 | Wrong code passed 24"
}

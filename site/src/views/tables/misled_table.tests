import test_tabs { BrowserTab, css }
import ../../rules/misled { find_misled }
import ../console { finish, forward, mend, night_after, open_after, open_records, search, text_of }
import ../wording { clock }

with test_tabs

const why_unknown =
  "What some were first told isn't known yet, because an attempt that was reported"

// What the filter on "First told that" offers, with how many rows have each.
fn verdicts(tab: BrowserTab) -> Text {
  tab.click("Filter by First told that")
  offered = text_of(tab, "#records [popover] label")
  tab.press("escape")
  offered
}

// What a student's row has under "First told that" and "At".
fn first_told(tab: BrowserTab, name: Str) -> Text {
  search(tab, name)
  cells = text_of(tab, "#records tbody tr > :is(:nth-child(3), :nth-child(4))")
  search(tab, "")
  cells
}

test "what a student was first told isn't known until their earlier reports have been rerun" {
  set_time_limit(240s)
  tab = open_after(90, decisions: mend())
  open_records(tab, "Misled")
  expect text_of(tab, "#clock, [aria-selected=true] .badge") == "12:00 am | 92"
  expect first_told(tab, "Bruno Rossi") == "Not known yet | By 10:59 pm"
  expect first_told(tab, "Paloma Patel") == "Right code failed | 9:54 pm"
  expect first_told(tab, "Hugo Sato") == "Wrong code passed | 9:24 pm"
  expect verdicts(tab) == "Not known yet 73 | Right code failed 17 | Wrong code passed 2"
  expect text_of(tab, "#records .hint").contains(why_unknown)

  forward(tab, 140)
  expect text_of(tab, "#clock, [aria-selected=true] .badge") == "2:20 am | 101"
  expect verdicts(tab).starts_with("Not known yet 36 | ")
  expect first_told(tab, "Bruno Rossi").starts_with("Not known yet | By ")
  forward(tab, 10)
  expect first_told(tab, "Bruno Rossi") == "Right code failed | 9:46 pm"

  finish(tab)
  expect text_of(tab, "[aria-selected=true] .badge") == "155"
  expect verdicts(tab) == "Right code failed 131 | Wrong code passed 24"
  expect not text_of(tab, "#records .hint").contains(why_unknown)
}

test "rows that aren't known yet sort by their time among the rest, and can be picked out" {
  set_time_limit(120s)
  tab = open_after(90, decisions: mend())
  open_records(tab, "Misled")
  tab.type("Rows per page", "100")
  tab.click(css("#records th button", text: "At"))
  night = night_after(90, decisions: mend())
  times = tab.texts(css("#records tbody tr > :nth-child(4)"))
  expect times.map(it => it.replace("By ", ""))
    == find_misled(night.grader).map(it => it.told_at).sorted().map(it => clock(it))

  tab.click("Filter by First told that")
  tab.click(css("#records [popover] label", text: "Not known yet 73"))
  tab.press("escape")
  expect tab.texts(css("#records tbody tr > :nth-child(4)"))
    == times.filter(it => it.starts_with("By "))
}

import test_tabs { BrowserTab, css }
import ../../rules/attempt { Attempt }
import ../../rules/misled { find_misled }
import ../console {
  finish, forward, give_credit, mend, night_after, open_after, open_records, replace_test, row_of,
  search, skip_limit_and_mend, text_of,
}
import ../wording { clock }
import ./first_fault { answers, skip_and_mend_at_once, was_misjudged }

with test_tabs

const why_unknown =
  "What some were first told isn't known yet, because an attempt that was reported"

// What the filter on "First told that" offers, with how many rows have each.
fn verdicts(tab: BrowserTab) -> Text {
  tab.click("Filter by First told that")
  offered = text_of(tab, "#records [popover] label")
  tab.press("escape")
  offered
}

// What a student's row has under "First told that" and "At".
fn first_told(tab: BrowserTab, name: Str) -> Text {
  search(tab, name)
  cells = text_of(tab, "#records tbody tr > :is(:nth-child(3), :nth-child(4))")
  search(tab, "")
  cells
}

test "until a test is replaced, nobody is misled" {
  set_time_limit(120s)
  tab = open_after(0)
  open_records(tab, "Misled")
  expect tab.is_visible("Nobody is known to have been misled.")
}

test "after a correction, Misled lists those whom the faulty test misjudged" {
  set_time_limit(180s)
  tab = open_after(0, decisions: skip_and_mend_at_once())
  open_records(tab, "Misled")
  expect text_of(tab, "#records .hint").contains("The list may grow")
  finish(tab)
  expect not text_of(tab, "#records .hint").contains("The list may grow")

  early = night_after(0).grader.folders
  told = everyone.filter(student => early[student].attempts.any(was_misjudged))
  first = told.min_by(student => name_of(student)) else panic("somebody was told")
  some(:reported(report)) =
    early[first].attempts.first_where(was_misjudged)?.stage else panic("they were told")
  verdict = if report.passed[4] { "Wrong code passed" } else { "Right code failed" }
  grader = night_after(300, decisions: skip_and_mend_at_once()).grader
  last = grader.folders[first].attempts.last_where(it => it.submitted_at <= 14_400)
  upshot = if last is some(attempt) and answers(attempt, 9) { "Passes" } else { "Fails" }
  expect text_of(tab, "[aria-selected=true] .badge") == "{told.size}"
  expect row_of(tab, 1)
    == "{name_of(first)} | part_hour | {verdict} | {clock(report.at)} | {upshot} | No"
}

test "what a student was first told isn't known until their earlier reports have been rerun" {
  set_time_limit(240s)
  tab = open_after(90, decisions: mend())
  open_records(tab, "Misled")
  expect text_of(tab, "#clock, [aria-selected=true] .badge") == "12:00 am | 92"
  expect first_told(tab, "Bruno Rossi") == "Not known yet | By 10:59 pm"
  expect first_told(tab, "Paloma Patel") == "Right code failed | 9:54 pm"
  expect first_told(tab, "Hugo Sato") == "Wrong code passed | 9:24 pm"
  expect verdicts(tab) == "Not known yet 73 | Right code failed 17 | Wrong code passed 2"
  expect text_of(tab, "#records .hint").contains(why_unknown)

  forward(tab, 140)
  expect text_of(tab, "#clock, [aria-selected=true] .badge") == "2:20 am | 101"
  expect verdicts(tab).starts_with("Not known yet 36 | ")
  expect first_told(tab, "Bruno Rossi").starts_with("Not known yet | By ")
  forward(tab, 10)
  expect first_told(tab, "Bruno Rossi") == "Right code failed | 9:46 pm"

  finish(tab)
  expect text_of(tab, "[aria-selected=true] .badge") == "155"
  expect verdicts(tab) == "Right code failed 131 | Wrong code passed 24"
  expect not text_of(tab, "#records .hint").contains(why_unknown)
}

test "rows that aren't known yet sort by their time among the rest, and can be picked out" {
  set_time_limit(120s)
  tab = open_after(90, decisions: mend())
  open_records(tab, "Misled")
  tab.type("Rows per page", "100")
  tab.click(css("#records th button", text: "At"))
  night = night_after(90, decisions: mend())
  times = tab.texts(css("#records tbody tr > :nth-child(4)"))
  expect times.map(it => it.replace("By ", ""))
    == find_misled(night.grader).map(it => it.told_at).sorted().map(it => clock(it))

  tab.click("Filter by First told that")
  tab.click(css("#records [popover] label", text: "Not known yet 73"))
  tab.press("escape")
  expect tab.texts(css("#records tbody tr > :nth-child(4)"))
    == times.filter(it => it.starts_with("By "))
}

fn failed_by_midnight_though_right(attempt: Attempt) -> Bool {
  answers(attempt, 9) and attempt.reports().any(it => it.at <= 14_400 and not it.passed[4])
}

test "Misled shows who has credit, even while another replacement has emptied its list" {
  set_time_limit(240s)
  tab = open_after(30, decisions: skip_limit_and_mend())
  finish(tab)
  give_credit(tab, "Right code failed")
  grader = night_after(180, decisions: skip_limit_and_mend()).grader
  covered = everyone.filter(it => grader.folders[it].attempts.any(failed_by_midnight_though_right))
  listed = find_misled(grader).map(it => it.student).sorted_by(it => name_of(it))
  marks = listed[..10].map(it => if covered.has(it) { "Yes" } else { "No" })
  expect marks.has("Yes") and marks.has("No")
  expect text_of(tab, "#records tbody tr > :last-child") == marks.join(" | ")
  expect tab.count(css(".unlisted")) == 0

  replace_test(tab, "part_hour", 10)
  open_records(tab, "Misled")
  expect text_of(tab, ".unlisted summary")
    == "{covered.size} more students have credit for part_hour, from results that are yet to be rerun"
  tab.press_in(css(".unlisted summary"), "enter")
  expect tab.texts(css(".unlisted button")) == covered.map(it => name_of(it)).sorted()
}

test "on a phone, Misled has room for the whole of its longest outcome" {
  set_time_limit(120s)
  tab = open_after(60, decisions: skip_limit_and_mend())
  open_records(tab, "Misled")
  search(tab, "though")
  outcome = css("#records tbody tr:first-child .status")
  expect tab.texts(outcome) == ["Fails, though an earlier one worked"]
  for width in [320, 360, 390] {
    tab.resize(width, 740)
    (words, row) =
      (tab.bounding_box(outcome), tab.bounding_box(css("#records tbody tr:first-child")))
    expect words.x + words.width <= row.x + row.width and not tab.overflows_horizontally(outcome)
  }
}

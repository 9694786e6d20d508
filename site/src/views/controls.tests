import test_tabs { css }
import ./console { forward, measure_wait, night_after, open_after, replace_test, text_of }

with test_tabs

test "skipping clears the superseded attempts at once, and stops when it's turned off" {
  set_time_limit(120s)
  tab = open_after(20)
  jobs = night_after(20).grader.queue()
  students = Set.of(jobs.map(job => job.student)).size
  skipped = "0 late, {jobs.size - students} skipped"
  tab.click("Skip superseded attempts")
  expect text_of(tab, "#queued dd") == "{students} | from {students} students"
  expect tab.is_visible(skipped)

  tab.click("Skip superseded attempts")
  forward(tab, 10)
  expect tab.is_visible(skipped) and not tab.is_checked("Skip superseded attempts")
}

test "without fair turns, a newcomer waits behind the whole queue" {
  set_time_limit(120s)
  tab = open_after(20)

  // Six machines do six attempts a minute, and the newcomer's own takes one more.
  expect text_of(tab, "#queued dd") == "83 | from 45 students"
  expect text_of(tab, "#wait .value") == "9 min"
  tab.click("Fair turns")
  expect text_of(tab, "#wait .value") == "15 min"
}

test "limiting moves the flooders to the back without dropping anything, and can be lifted" {
  set_time_limit(120s)
  tab = open_after(20)
  folders = night_after(20).grader.folders
  flooders = folders.count(folder => folder.attempts.count(it => it.submitted_at > 8400) >= 6)
  before = text_of(tab, ".block")
  expect text_of(tab, "#flooding, #limited") == "{flooders} flooding the queue | 0 limited"

  tab.click("Limit them")
  expect text_of(tab, "#flooding, #limited") == "0 flooding the queue | {flooders} limited"
  expect tab.is_disabled("Limit them") and text_of(tab, "#queued .value") == "83"
  expect tab.count(css(".block.look-limited:last-child")) == 6
  expect tab.count(css(".block + .block.look-limited + .block:not(.look-limited)")) == 0

  tab.click("Lift limits")
  expect text_of(tab, ".block") == before and tab.is_disabled("Lift limits")
}

test "the note on skipping promises only what's proved, whether or not results are reused" {
  set_time_limit(120s)
  tab = open_after(0)
  note = ".control:has([aria-label='Skip superseded attempts']) small"
  expect text_of(tab, note) == "A student's last on-time attempt is never skipped."
  tab.click("Reuse results")
  expect text_of(tab, note) == "A student's last on-time attempt is never skipped."
}

test "giving regrades more machines makes new work wait longer" {
  set_time_limit(120s)
  tab = open_after(20)
  replace_test(tab, "part_hour", 9)
  tab.type("Machines for regrades", "0")
  expect text_of(tab, "#wait .value") == "9 min"

  var night = night_after(20)
  expect night.decide(:replace(:part_hour, 9)) and night.decide(:share_with_reruns(5))
  tab.type("Machines for regrades", "5")
  expect measure_wait(night.grader) > 600
  expect text_of(tab, "#wait .value") == span(measure_wait(night.grader))
}

import test_tabs { css }
import ./console { night_after, open_after, text_of }

with test_tabs

test "the class is counted by status" {
  set_time_limit(120s)
  tab = open_after(0)
  folders = night_after(0).grader.folders
  missing = folders.count(it => it.attempts.is_empty())
  waiting = folders.count(it => it.attempts.last()?.stage == :waiting)
  expect text_of(tab, "#class li b")
    == "{missing} | {waiting} | 0 | 0 | {300 - missing - waiting} | 0"
  expect tab.count(css(".seat.grade-waiting")) == waiting
}

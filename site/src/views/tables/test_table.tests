import test_tabs { css }
import ../console { night_after, open_after, row_of }

with test_tabs

test "the faulty test stands out in the table" {
  set_time_limit(120s)
  tab = open_after(0)
  night = night_after(0)
  firsts = night.grader.folders
    .filter_map(it => it.attempts.first())
    .filter(it => it.outcome(:part_hour) is not none)
  percent = firsts.count(it => it.program.answer(:part_hour) == 6) * 100 / firsts.size
  disputing = Set.of(night.complaints.map(it => it.student)).size
  expect percent < 40 and disputing > 0
  expect row_of(tab, 5) == "part_hour | fee(121) == 6 | 1 | 15 | {percent}% | {disputing} | Review"
  expect row_of(tab, 4).ends_with("% | 0 | Review")
}

test "on a phone, a pass rate stands clear of its bar" {
  set_time_limit(120s)
  tab = open_after(0)
  tab.resize(360, 740)
  gauge = "#records tbody tr:first-child .gauge"

  // The bar is 96 pixels wide.
  expect tab.bounding_box(css("{gauge} span")).x - tab.bounding_box(css(gauge)).x >= 102.0
}

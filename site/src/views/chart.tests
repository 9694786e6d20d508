import test_tabs { BrowserTab, css }
import ../simulation/night { Decision, Night, shift_start }
import ./console { forward, night_after, open_after, replace_test, text_of }

with test_tabs

// The wait at each minute, as a line has it.
fn read_line(tab: BrowserTab, selector: Str) -> List<Int> {
  var waits = List<Int>()
  for point in (tab.attribute(css(selector), "points") else "").split(' ') {
    (x, y) = point.cut(',')
    expect x.to_int() == waits.size * 60
    waits.push(-((y else "").to_int() else 0))
  }

  waits
}

test "the chart draws this night's waits and submissions, against the unattended night" {
  set_time_limit(120s)
  tab = open_after(0)
  tab.click("Skip superseded attempts")
  forward(tab, 60)
  night = night_after(60, decisions: [Decision { at: shift_start, choice: :skip_superseded(true) }])
  (mine, unattended) = (read_line(tab, ".wait"), read_line(tab, ".unattended"))
  expect mine == night.waits and unattended == Night.unattended(5).waits
  expect mine[210] < unattended[210] and span(mine[210]) == text_of(tab, "#wait .value")

  // There's a point for each minute from 8 pm to 12:30 am.
  expect unattended.size == 271
  expect text_of(tab, ".axis") == "30 min | 15 min | 30"
  expect tab.attribute(css(".waits svg"), "viewBox") == "0 -1800 21600 1800"

  // The chart runs from 8 pm to 2 am, and it's now 11:30.
  chart = tab.bounding_box(css(".chart"))
  for (mark, hours) in [(".deadline", 4.0), (".now", 3.5)] {
    expect (tab.bounding_box(css(mark)).x - chart.x - chart.width * hours / 6.0).abs() < 1.0
  }

  // This bar is for the five minutes from 11 pm.
  sent = night.grader.folders.sum(it => it.attempts.count(a => 10_800 <= a.submitted_at < 11_100))
  expect tab.attribute(css(`rect[x="10800"]`), "height") == "{sent}"
}

test "the bars' counts can be read without a pointer" {
  set_time_limit(120s)
  tab = open_after(0)
  tab.press_in(css("summary"), "enter")
  folders = night_after(0).grader.folders
  sent = folders.sum(it => it.attempts.count(a => 7200 <= a.submitted_at < 7500))
  expect tab.is_visible(css("li", text: "{sent} submitted from 10:00 pm"))
}

test "decisions that were made in the same second each have a flag in the clear" {
  set_time_limit(120s)
  tab = open_after(0)
  replace_test(tab, "part_hour", 9)
  for _ in 0..11 { tab.click("Fair turns") }
  boxes = List.filled_by(12, i => tab.bounding_box(css(".flag:nth-child({i + 1})")))
  plot = tab.bounding_box(css(".waits"))
  for i, box in boxes {
    expect box.y + box.height <= plot.y + plot.height
    for other in boxes[..i] {
      expect (box.x - other.x).abs() >= box.width or (box.y - other.y).abs() >= box.height
    }
  }

  expect tab.attribute(css(".flag:nth-child(2)"), "data-tip") == "10:30 pm: Turned fair turns off"
}

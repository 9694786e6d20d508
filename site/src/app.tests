import json
import test_tabs { css, open_tab, wait }
import ./rules/assignment { Test }
import ./simulation/whole_nights { meddle }
import ./views/console {
  finish, open_after, open_records, open_sheet_of, open_student, replace_test,
}

with test_tabs

test "the clock waits at 10:30 pm, and then runs at the chosen speed until it's paused" {
  set_time_limit(120s)
  tab = open_tab("/")
  wait(2s)
  expect tab.texts(css(".time > *")) == ["10:30 pm", "1 h 30 min to the deadline"]
  tab.click("Play")
  wait(2050ms)
  expect tab.texts(css("#clock")) == ["10:32 pm"]
  tab.click("300×")
  wait(1s)
  tab.click("Pause")
  wait(5s)
  expect tab.texts(css(".time > *")) == ["10:37 pm", "1 h 23 min to the deadline"]
}

test "the night ends when every grade is final" {
  set_time_limit(120s)
  tab = open_tab("/")
  finish(tab)
  expect tab.texts(css("#wait dd")) == ["–", "nobody can submit"]
  expect tab.texts(css("#final dd")) == ["300", "of 300"]
  expect tab.texts(css("#queued dd")) == ["0", "from 0 students"]
}

test "the keys move the clock, but not while someone is typing or reading a dialog" {
  set_time_limit(120s)
  tab = open_tab("/")
  for key in ["j", "l", "l", "j", "k"] { tab.press(key) }
  wait(1050ms)
  tab.press("k")
  expect tab.texts(css("#clock")) == ["10:41 pm"]

  tab.press("?")
  expect tab.is_visible("Three things hold, whatever you do")
  expect tab.is_visible("What reusing results does")
  tab.press("l")
  tab.click("Close")
  open_records(tab, "Students")
  tab.press_in(css("#records input[type=search]"), "l")
  expect tab.texts(css("#clock")) == ["10:41 pm"]
}

// The keyboard can't reach these tooltips, so what each says has to be written somewhere too.
const repeated_tips: List<Text> = [
  ".seat",                 // In the Students table.
  ".block",                // In the Queue table, and on the student's sheet.
  ".flag",                 // Under Your decisions.
  "#machines .legend li",  // In the help.
  ".arrivals rect",        // Under the chart.
  ".results i",            // On the student's sheet.
]

test "a tooltip that needs a pointer says nothing that isn't written somewhere" {
  set_time_limit(120s)
  tab = open_after(30)
  replace_test(tab, "part_hour", 9)
  on_a_machine = tab.texts(css(".owner"))[1]
  open_sheet_of(tab, on_a_machine)
  reachable = "button:not([tabindex='-1'])"
  expect tab.count(css("[data-tip]:not({reachable}, {repeated_tips.join(", ")})")) == 0

  // A test that isn't named has passed, unless its square is blank.
  for (mark, heading) in [("failed", "Failed"), ("obsolete", "Obsolete"), ("running", "Running")] {
    expect tab.count(css(".attempt .mark-{mark}")) > 0
    for number in 1..=tab.count(css(".attempt")) {
      row = ".attempt:nth-child({number})"
      tests = Test.all.filter(it => tab.count(css("{row} [data-tip='{it.name}: {mark}']")) == 1)
      line = "{heading}: {tests.map(it => "{it.name}").join(", ")}"
      expect tab.texts(css("{row} small")).first_where(it => it.starts_with(heading))
        == if tests.is_empty() { none } else { some(line) }
    }
  }

  tab.press("escape")
  expect tab.count(css("details li")) == tab.count(css(".arrivals rect"))
  tab.press_in(css("summary"), "enter")
  for i, words in tab.texts(css("details li")) {
    expect tab.attribute(css(".arrivals rect:nth-child({i + 1})"), "data-tip") == words
  }
}

test "every table fits a small phone" {
  set_time_limit(120s)
  tab = open_tab("/")
  tab.resize(360, 740)
  for label in ["Tests", "Queue", "Students", "Changed grades", "Misled", "Your decisions"] {
    open_records(tab, label)
    expect not tab.overflows_horizontally(css("html"))
  }

  replace_test(tab, "part_hour", 9)
  open_records(tab, "Misled")
  expect not tab.overflows_horizontally(css(".choice"))
}

test "clicking about at random breaks nothing" {
  set_time_limit(240s)
  tab = open_tab("/")
  tab.run_random_steps(60)
  expect tab.count(css("#clock")) == 1
}

test "a whole night of generated decisions can be drawn, from its end back to its start" {
  set_time_limit(480s)
  night = meddle(5, may_reuse: each(false, true), _ => {})
  busiest = night.grader.folders.find_where(it => it.attempts.size > 20) else panic("some flood")
  tab = open_tab("/")
  tab.store(
    :session,
    "night",
    "\{\"decisions\":{json.encode(night.decisions)},\"now\":{night.now()}}",
  )
  tab.reload()
  expect tab.is_visible("Longest silence")
  loop {
    for label in ["Tests", "Students", "Changed grades", "Misled", "Queue"] {
      open_records(tab, label)
      expect tab.count(css("#records table")) == 1
    }

    open_student(tab, busiest)
    expect tab.count(css(".attempt")) > 0
    tab.press("escape")
    open_records(tab, "Your decisions")
    left = tab.count(css("#decisions li"))
    if left == 0 { break }
    tab.click(css("#decisions li:nth-child({max(1, left - 7)}) button"))
  }
}

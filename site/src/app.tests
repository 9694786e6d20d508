import test_tabs { css, open_tab, wait }
import ./views/console { finish, open_records }

with test_tabs

test "the clock waits at 10:30 pm, and then runs at the chosen speed until it's paused" {
  set_time_limit(120s)
  tab = open_tab("/")
  wait(2s)
  expect tab.texts(css(".time > *")) == ["10:30 pm", "1 h 30 min to the deadline"]
  tab.click("Play")
  wait(2050ms)
  expect tab.texts(css("#clock")) == ["10:32 pm"]
  tab.click("300×")
  wait(1s)
  tab.click("Pause")
  wait(5s)
  expect tab.texts(css(".time > *")) == ["10:37 pm", "1 h 23 min to the deadline"]
}

test "the night ends when every grade is final" {
  set_time_limit(120s)
  tab = open_tab("/")
  finish(tab)
  expect tab.texts(css("#wait dd")) == ["–", "nobody can submit"]
  expect tab.texts(css("#final dd")) == ["300", "of 300"]
  expect tab.texts(css("#queued dd")) == ["0", "from 0 students"]
}

test "the keys move the clock, but not while someone is typing or reading a dialog" {
  set_time_limit(120s)
  tab = open_tab("/")
  for key in ["j", "l", "l", "j", "k"] { tab.press(key) }
  wait(1050ms)
  tab.press("k")
  expect tab.texts(css("#clock")) == ["10:41 pm"]

  tab.press("?")
  expect tab.is_visible("Three things hold, whatever you do")
  tab.press("l")
  tab.click("Close")
  open_records(tab, "Students")
  tab.press_in(css("#records input[type=search]"), "l")
  expect tab.texts(css("#clock")) == ["10:41 pm"]
}

test "every table fits a small phone" {
  set_time_limit(120s)
  tab = open_tab("/")
  tab.resize(360, 740)
  for label in ["Tests", "Queue", "Students", "Changed grades", "Misled", "Your decisions"] {
    open_records(tab, label)
    expect not tab.overflows_horizontally(css("html"))
  }
}

test "clicking about at random breaks nothing" {
  set_time_limit(240s)
  tab = open_tab("/")
  tab.run_random_steps(60)
  expect tab.count(css("#clock")) == 1
}

import test_tabs { css, open_tab, wait }

with test_tabs

test "the clock waits at 10:30 pm, and then runs at the chosen speed until it's paused" {
  set_time_limit(120s)
  tab = open_tab("/")
  wait(2s)
  expect tab.texts(css(".time > *")) == ["10:30 pm", "1 h 30 min to the deadline"]
  tab.click("Play")
  wait(2050ms)
  expect tab.texts(css("#clock")) == ["10:32 pm"]
  tab.click("300×")
  wait(1s)
  tab.click("Pause")
  wait(5s)
  expect tab.texts(css(".time > *")) == ["10:37 pm", "1 h 23 min to the deadline"]
}

test "the night ends when every grade is final" {
  set_time_limit(120s)
  tab = open_tab("/")
  while not tab.is_disabled("Play") { tab.click("Forward 10 minutes") }
  expect tab.texts(css("#final dd")) == ["300", "of 300"]
  expect tab.texts(css("#queued dd")) == ["0", "from 0 students"]
}

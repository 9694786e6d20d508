// README.md's example, step by step. If a figure here changes, change it there too.
import test_tabs { css, open_tab, wait }
import ./views/console { open_records, text_of }

test "the example goes as it's written, from 10:30 pm to the downloaded grades" with test_tabs {
  set_time_limit(240s)
  news = "#clock, .briefing b"
  tab = open_tab("/")
  expect text_of(tab, news) == "10:30 pm | You're tonight's teaching assistant."
  tab.press("l")
  expect text_of(tab, news) == "10:40 pm | 18 attempts in the queue are superseded."
  tab.click("Start skipping")
  expect text_of(tab, news) == "10:40 pm | 12 students are flooding the queue."
  tab.click("Limit the flood")
  for _ in 0..2 { tab.press("l") }
  expect text_of(tab, news) == "11:00 pm | 68 students say that part_hour is wrong."

  tab.click("Review the test")
  tab.type("So what should 121 minutes cost, in dollars?", "9")
  expect text_of(tab, ".cost h3") == "631 stored results would be obsolete"
  tab.click("Replace and rerun")
  expect text_of(tab, news) == "11:00 pm | 127 regrades to go, ending at 11:10 pm."

  tab.click("300×")
  tab.click("Let them run")
  wait(30s)
  expect text_of(tab, "#clock, .ending hgroup > *")
    == "12:47 am | Every grade is final, and right. Get some sleep. | "
      + "100 grades changed, and 161 students were misled before the deadline."

  tab.click("Choose who gets credit")
  tab.click("Anyone misled")
  expect tab.texts(css(".preview li"))[0] == "44 grades would rise at once, by 655 points in all."
  tab.click("Make this choice")
  open_records(tab, "Students")
  tab.click("Download all grades")
  file = tab.downloads()[0]
  expect file.name == "grades.csv"
  expect file.text().lines()[..4] == [
    "Student,Points,Grade,Credit,Credited tests",
    "Ada Okafor,100,Final,0,",
    "Bao Lindqvist,70,Final,0,",
    "Carmen Tanaka,100,Final,15,part_hour",
  ]
}

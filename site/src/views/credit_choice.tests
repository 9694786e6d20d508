import test_tabs { BrowserTab, css }
import ./console {
  finish, forward, give_credit, open_after, open_records, preview_credit, replace_test,
  skip_limit_and_mend, text_of,
}

with test_tabs

fn chosen(tab: BrowserTab) -> Text {
  open_records(tab, "Misled")
  text_of(tab, ".choice b, .choice [aria-pressed=true]")
}

test "each replaced test has a choice of its own, which outlasts another replacement" {
  set_time_limit(120s)
  tab = open_after(0)
  expect chosen(tab) == ""
  replace_test(tab, "overnight", 1)
  replace_test(tab, "part_hour", 9)
  expect preview_credit(tab, "Anyone misled")
    == "No grade would move at once. | 0 grades would be awaiting audit."
  tab.click("Leave it")
  expect text_of(tab, ".choice [aria-pressed=true]") == "Nobody | Nobody"

  give_credit(tab, "Anyone misled")
  replace_test(tab, "part_hour", 10)
  expect chosen(tab)
    == "Who gets credit for part_hour? | Anyone misled | Who gets credit for overnight? | Nobody"
}

test "once the night is over, each choice is previewed, and can be taken back" {
  set_time_limit(240s)
  tab = open_after(30, decisions: skip_limit_and_mend())
  finish(tab)
  none_await = "0 grades would be awaiting audit."
  expect preview_credit(tab, "Anyone misled")
    == "44 grades would rise at once, by 655 points in all. | {none_await}"
  tab.click("Leave it")
  expect preview_credit(tab, "Right code failed")
    == "35 grades would rise at once, by 520 points in all. | {none_await}"
  tab.click("Make this choice")
  expect text_of(tab, "#clock, #final .value") == "12:47 am | 300"
  expect preview_credit(tab, "Nobody")
    == "35 grades would fall at once, by 520 points in all. | {none_await}"
}

test "a choice is listed, kept through a reload, and undone by going back" {
  set_time_limit(240s)
  tab = open_after(30, decisions: skip_limit_and_mend())
  give_credit(tab, "Right code failed")
  forward(tab, 90)
  tab.reload()
  expect text_of(tab, "#clock, #class li.grade-awaiting_audit") == "12:30 am | Awaiting audit 111"
  expect chosen(tab) == "Who gets credit for part_hour? | Right code failed"

  open_records(tab, "Your decisions")
  expect tab.has_text(css("#decisions li:last-child"), "Credit for part_hour: Right code failed")
  tab.click(css("#decisions li:last-child button"))
  expect chosen(tab) == "Who gets credit for part_hour? | Nobody"
  expect text_of(tab, "#clock") == "11:00 pm"
}

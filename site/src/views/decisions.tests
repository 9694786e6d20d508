import test_tabs { BrowserTab, css, open_tab, wait }
import ./console { forward, mend, open_after, open_records, open_sheet_of, row_of, text_of }

with test_tabs

fn state_of(tab: BrowserTab) -> Text { text_of(tab, "#clock, .figures dd, .owner, #class li") }

test "going back undoes the later decisions, and restores the night exactly" {
  set_time_limit(120s)
  tab = open_after(10)
  untouched = state_of(tab)
  tab.click("Skip superseded attempts")
  skipping = state_of(tab)
  forward(tab, 10)
  tab.click("Fair turns")
  expect tab.count(css(".flag")) == 2

  tab.click("Back 10 minutes")
  expect tab.is_visible("Back at 10:40 pm, with 1 decision undone.")
  expect state_of(tab) == skipping and tab.is_checked("Fair turns")

  open_records(tab, "Your decisions")
  tab.click("Play")
  tab.click("Go back to before this")
  wait(1s)
  expect state_of(tab) == untouched and tab.is_visible("You haven't stepped in yet.")
}

test "reusing results starts off, and is listed, saved and rewound" {
  set_time_limit(120s)
  tab = open_after(10)
  plain = state_of(tab)
  tab.click("Back 10 minutes")
  expect not tab.is_checked("Reuse results")
  tab.click("Reuse results")
  forward(tab, 10)
  reusing = state_of(tab)
  tab.reload()
  expect reusing != plain and state_of(tab) == reusing and tab.is_checked("Reuse results")

  tab.click("Reuse results")
  open_records(tab, "Your decisions")
  expect state_of(tab) == reusing
  expect text_of(tab, "#decisions li div")
    == "Began reusing results 10:30 pm | Stopped reusing results 10:40 pm"

  tab.click(css("#decisions li:first-child button"))
  forward(tab, 10)
  expect state_of(tab) == plain and not tab.is_checked("Reuse results")
}

test "a skip and a limit are listed by their student's name, and several limits by their count" {
  set_time_limit(120s)
  tab = open_after(10)
  tab.click("Limit them")
  open_sheet_of(tab, "Maya Petrov")
  tab.click("Skip attempt 19 by Maya Petrov")
  expect text_of(tab, "#hold") == "Held until 10:54:47 pm."
  expect text_of(tab, ".attempt:nth-last-child(20) :is(b, p)")
    == "Attempt 20 | Result due at 10:48 pm."

  tab.click("Limit this student")
  tab.click("Close")
  tab.click("Lift limits")
  open_records(tab, "Your decisions")
  expect tab.texts(css("#decisions li div")) == [
    "Limited 12 students 10:40 pm",
    "Skipped attempt 19 by Maya Petrov 10:40 pm",
    "Lifted the limit on Maya Petrov 10:40 pm",
    "Lifted the limit on 11 students 10:40 pm",
  ]
}

test "dragging the slider is one decision" {
  set_time_limit(120s)
  tab = open_after(0)
  open_records(tab, "Your decisions")
  for share in 3..=5 { tab.type("Machines for regrades", "{share}") }
  expect tab.count(css("#decisions li")) == 1
  expect tab.has_text(css("#decisions"), "Gave regrades 5 machines")
}

test "dragging the slider back to where it was is no decision" {
  set_time_limit(120s)
  tab = open_after(0)
  open_records(tab, "Your decisions")
  for share in [3, 2] { tab.type("Machines for regrades", "{share}") }
  expect text_of(tab, "#decisions li div") == ""
  expect tab.is_visible("You haven't stepped in yet.")
}

test "a reload picks the night up where it was" {
  set_time_limit(120s)
  tab = open_after(10)
  tab.click("Limit them")
  tab.click("Play")
  wait(1250ms)
  tab.click("Skip superseded attempts")
  before = state_of(tab)
  tab.reload()
  expect state_of(tab) == before and tab.is_enabled("Lift limits")
}

test "a saved night opens without a skip whose attempt is its student's newest in the replay" {
  set_time_limit(120s)
  decisions = [
    `{"at":9000,"choice":{"skip_superseded":true}}`,
    `{"at":12000,"choice":{"skip_superseded":false}}`,
    `{"at":12600,"choice":{"skip":[91,32]}}`,
  ]

  tab = open_tab("/")
  tab.store(:session, "night", `{"seed":5,"decisions":[` + decisions.join(",") + `],"now":14400}`)
  tab.reload()
  open_records(tab, "Your decisions")
  expect text_of(tab, "#clock") == "12:00 am" and tab.count(css("#decisions li")) == 2
}

test "a saved night that makes no sense does no harm" {
  set_time_limit(120s)
  tab = open_tab("/")
  fresh = state_of(tab)
  for saved in [
    "not JSON",
    `{"now":-5}`,
    `{"decisions":[{"at":9000,"choice":{"skip":[300,0]}}]}`,
    `{"decisions":[{"at":9000,"choice":{"skip":[3,65535]}}]}`,
  ] {
    tab.store(:session, "night", saved)
    tab.reload()
    expect state_of(tab) == fresh
  }

  // This shows that those were refused for what they say, and not for how they're written.
  tab.store(:session, "night", `{"decisions":[{"at":9000,"choice":{"limit":[[3],true]}}]}`)
  tab.reload()
  expect tab.is_visible("1 limited")
}

test "starting over asks first, and a new class has another faulty test" {
  set_time_limit(120s)
  tab = open_after(10)
  forecast = tab.attribute(css(".unattended"), "points")
  tab.click("Limit them")
  open_records(tab, "Your decisions")
  tab.click("Try a new class")
  tab.press("escape")
  expect text_of(tab, "#clock") == "10:40 pm"

  tab.click("Try a new class")
  tab.click("Start over")
  expect text_of(tab, "#clock, #limited") == "10:30 pm | 0 limited"
  expect tab.attribute(css(".unattended"), "points") != forecast
  open_records(tab, "Tests")
  expect row_of(tab, 5).contains("fee(121) == 9") and row_of(tab, 7).contains("fee(1500) == 20")
}

test "the clock holds while starting over is in question, and then goes on as it was" {
  set_time_limit(120s)
  tab = open_after(60, decisions: mend())
  open_records(tab, "Your decisions")
  tab.click("300×")
  tab.click("Play")
  tab.click("Try a new class")
  wait(3s)
  for key in ["k", "j", "l"] { tab.press(key) }
  expect text_of(tab, "#clock") == "11:30 pm" and tab.is_visible("Start over?")
  tab.click("Cancel")
  wait(1050ms)
  expect text_of(tab, "#clock") == "11:35 pm"
  expect text_of(tab, "#decisions li div") == "Replaced part_hour, to expect $9 11:00 pm"

  tab.click("Pause")
  tab.click("Replay this night")
  tab.press("escape")
  wait(1s)
  expect text_of(tab, "#clock, .play") == "11:35 pm | Play"

  // Nor does a yes leave the clock held.
  tab.click("Replay this night")
  tab.click("Start over")
  tab.click("Play")
  wait(1050ms)
  expect text_of(tab, "#clock") == "10:35 pm"
}

// Steps that the page tests share.
import test_tabs { BrowserTab, css, open_tab, wait }
import ../rules/deadline { minute }
import ../rules/flooding { unlimited_flooders }
import ../rules/grader { Grader }
import ../rules/testing/samples { correct }
import ../rules/testing/scenes { eleven_pm }
import ../simulation/night { Choice, Decision, Night, shift_start }

pub fn forward(tab: BrowserTab, minutes: Int) {
  for _ in 0..minutes / 10 { tab.click("Forward 10 minutes") }
}

pub fn finish(tab: BrowserTab) {
  while not tab.is_disabled("Play") { forward(tab, 10) }
}

// The faulty test is put right at 11 pm.
pub fn mend() -> List<Decision> {
  [Decision { at: eleven_pm, choice: :replace(:part_hour, 9) }]
}

// Before that, at 10:40 pm, skipping is turned on and the flooders are limited.
pub fn skip_limit_and_mend() -> List<Decision> {
  grader = night_after(10).grader
  flooders = unlimited_flooders(grader)
  expect flooders.size == 12
  choices: List<Choice> = [:skip_superseded(true), :limit(flooders, true)]
  choices.map(choice => Decision { at: grader.now, choice }) + mend()
}

// The page on the first night, some tens of minutes after 10:30 pm. Any decisions are made on the
// way, with its own controls.
pub fn open_after(minutes: Int, decisions: List<Decision> = []) -> BrowserTab {
  tab = open_tab("/")
  var passed = 0
  for decision in decisions {
    due = (decision.at - shift_start) / minute
    forward(tab, due - passed)
    passed = due
    decide(tab, decision.choice)
  }

  forward(tab, minutes - passed)
  tab
}

fn decide(tab: BrowserTab, choice: Choice) {
  match choice {
    :skip_superseded(true) => tab.click("Skip superseded attempts")
    :limit(flooders, true) => {
      tab.click("Limit them")
      expect tab.is_visible("{flooders.size} limited")
    }
    :replace(test, expected) => replace_test(tab, test.name, expected)
    else => panic("no test has needed to make this choice on its way yet")
  }
}

// The night that the page should be showing, for a test to work out its own answers from.
pub fn night_after(minutes: Int, decisions: List<Decision> = []) -> Night {
  Night.replay(5, decisions, shift_start + minutes * minute)
}

pub fn text_of(tab: BrowserTab, selector: Str) -> Text { tab.texts(css(selector)).join(" | ") }

pub fn open_student(tab: BrowserTab, student: Int) {
  tab.click(css(".seat:nth-child({student + 1})"))
}

pub fn open_sheet_of(tab: BrowserTab, name: Str) { tab.click(css(".seat[aria-label^='{name}:']")) }

// The cells of a row of the table that's showing, counting from 1.
pub fn row_of(tab: BrowserTab, number: Int) -> Text {
  text_of(tab, "#records tbody tr:nth-child({number}) > *")
}

pub fn search(tab: BrowserTab, words: Str) {
  tab.type(css("#records input[type=search]"), words)
  wait(1s)
}

pub fn replace_test(tab: BrowserTab, name: Str, expected: Int) {
  open_records(tab, "Tests")
  tab.click("Review {name}")
  tab.type(css(".answer input"), "{expected}")
  tab.click("Replace and rerun")
}

// Opens the preview of a choice for part_hour, and returns what it says.
pub fn preview_credit(tab: BrowserTab, label: Str) -> Text {
  open_records(tab, "Misled")
  tab.click(css("#credit-part_hour button", text: label))
  text_of(tab, ".preview li")
}

pub fn give_credit(tab: BrowserTab, label: Str) {
  _ = preview_credit(tab, label)
  tab.click("Make this choice")
}

// Has someone with nothing in the queue submit, and times how long their result takes.
pub fn measure_wait(take grader: Grader) -> Int {
  newcomer = grader.folders.find_where(it => it.attempts.all(a => a.stage is :reported(_)))
    else panic("somebody has nothing waiting")
  start = grader.now
  grader.submit(newcomer, correct)
  while grader.folders[newcomer].attempts.last()?.stage == :waiting { _ = grader.tick() }
  grader.now - start
}

pub fn open_records(tab: BrowserTab, label: Str) { tab.click(css("[role=tab] span", text: label)) }

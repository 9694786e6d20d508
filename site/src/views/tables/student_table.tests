import test_tabs { BrowserTab, css }
import ../../rules/assignment { Test }
import ../../rules/attempt { Attempt }
import ../../rules/samples { correct }
import ../../rules/steps { Step, after_steps, deserved_points, pass_time, storm, take_steps }
import ../../rules/suite { Suite }
import ../../simulation/night { Decision }
import ../console {
  finish, forward, night_after, open_after, open_records, replace_test, row_of, text_of,
}

test "the busiest student is listed first, and can be limited from their row" with test_tabs {
  set_time_limit(120s)
  tab = open_after(0)
  open_records(tab, "Students")
  folders = night_after(0).grader.folders
  busiest = everyone.min_by(student => -folders[student].attempts.size) else 0
  expect row_of(tab, 1).starts_with("{name_of(busiest)} | {folders[busiest].attempts.size} | ")
  expect row_of(tab, 1).contains("Flooding")

  tab.click("Limit {name_of(busiest)}")
  expect text_of(tab, "#limited") == "1 limited"
  tab.click(css("#records button", text: name_of(busiest)))
  expect tab.is_checked("Limit this student")
}

data Line { name: Text, points: Int?, standing: Text }
Line is csv.Csv { name as "Student", points as "Points", standing as "Grade" }

test "the download has everyone's grade, whatever is being searched for" with test_tabs {
  set_time_limit(120s)
  tab = open_after(0)
  open_records(tab, "Students")
  tab.type(css("#records input[type=search]"), "Maya")
  tab.click("Download all grades")
  lines = csv.decode<Line>(tab.downloads()[0].text(), ',')
  grader = night_after(0).grader
  expect lines.size == 300
  for student, folder in grader.folders {
    (points, standing): (Int?, Text) = match folder.attempts.last()?.stage {
      none => (none, "Nothing yet")
      some(:reported(_)) => (deserved_points(folder, grader.suite), "Provisional")
      some(_) => (none, "Waiting")
    }

    expect lines[student] == Line { name: name_of(student), points, standing }
  }
}

fn stored_points(attempt: Attempt) -> Int {
  points = Test.all.filter(test => attempt.passed(test)).sum(test => Int(test.points))
  if attempt.submitted_at > 14_400 { max(0, points - 20) } else { points }
}

// The line that the rules call for, from the stored results alone.
fn expected_line(student: Student, grader: Grader) -> Line {
  attempts = grader.folders[student].attempts
  var counted = List<Attempt>()
  for is_late in [false, true] {
    if attempts.last_where(it => (it.submitted_at > 14_400) == is_late) is some(last) {
      counted.push(last)
    }
  }

  graded = counted.filter(it => it.stage is :reported(_))
  is_obsolete = graded.any(it => {
    Test.all.any(test => it.outcome(test)?.version != grader.suite.current(test))
  })

  standing = if counted.is_empty() {
    "Nothing yet"
  } else if is_obsolete {
    "Needs a rerun"
  } else if graded.size < counted.size {
    "Waiting"
  } else if grader.now <= 16_200 {
    "Provisional"
  } else {
    "Final"
  }

  Line { name: name_of(student), points: graded.map(stored_points).max(), standing }
}

// Generated steps give the first three students varied nights. The fourth is in any crowd, and the
// last never submits.
fn check_spreadsheet(grader: Grader) {
  students: List<Student> = [0, 1, 2, 3, 299]
  lines = csv.decode<Line>(spreadsheet_of(students.map(it => row_for(it, grader))), ',')
  expect lines == students.map(it => expected_line(it, grader))
  for at, line in lines {
    if line.standing != "Final" { continue }
    expect line.points == deserved_points(grader.folders[students[at]], grader.suite)
  }
}

test "the spreadsheet is right after each step, before submissions close and after" (seed: u32) {
  set_time_limit(120s)
  var grader = after_steps([])
  for step in storm(seed) {
    take_steps(edit grader, [step], _ => {})
    check_spreadsheet(grader)
  }

  pass_time(edit grader, 16_200 - grader.now)
  last_moment: List<Step> = [:submit(0, 0, 0), :wait(1)]
  for step in last_moment + storm(seed).filter(it => it is :flip(_) | :wait(_)) {
    take_steps(edit grader, [step], _ => {})
    check_spreadsheet(grader)
  }
}

fn download(tab: BrowserTab) -> List<Line> {
  open_records(tab, "Students")
  tab.click("Download all grades")
  file = tab.downloads().last() else panic("the button downloads a file")
  csv.decode<Line>(file.text(), ',')
}

test "a replacement takes Final out of the download, until each grade is rerun" with test_tabs {
  set_time_limit(240s)
  tab = open_after(130)
  closed = night_after(130).grader
  before = download(tab)
  expect before == everyone.map(it => expected_line(it, closed))
  expect before.any(it => it.standing == "Final") and before.any(it => it.standing == "Waiting")

  replace_test(tab, "part_hour", 9)
  reopened = download(tab)
  for student, line in before {
    expect reopened[student]
      == if line.points is none { line } else { Line { ..line, standing: "Needs a rerun" } }
  }

  forward(tab, 10)
  decisions: List<Decision> = [Decision { at: closed.now, choice: :replace(:part_hour, 9) }]
  regrading = night_after(140, decisions: decisions).grader
  midway = download(tab)
  expect midway == everyone.map(it => expected_line(it, regrading))
  expect midway.any(it => it.standing == "Final")
    and midway.any(it => it.standing == "Needs a rerun")

  finish(tab)
  expect download(tab) == everyone.map(student => {
    points = deserved_points(closed.folders[student], Suite(correct))
    Line { name: name_of(student), points, standing: "Final" }
  })
}

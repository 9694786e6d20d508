import test_tabs { BrowserTab, css }
import ../../rules/assignment { Test }
import ../../rules/attempt { Attempt }
import ../../rules/suite { Suite }
import ../../rules/testing/class_of_seven { after_choosing, seven }
import ../../rules/testing/deserved { deserved_points }
import ../../rules/testing/samples { correct }
import ../../rules/testing/scenes { pass_time }
import ../../rules/testing/steps { Step, after_steps, replacements_and_choices, storm, take_steps }
import ../../simulation/night { Decision }
import ../console {
  finish, forward, give_credit, night_after, open_after, open_records, replace_test, row_of, search,
  skip_limit_and_mend, text_of,
}

test "the busiest student is listed first, and can be limited from their row" with test_tabs {
  set_time_limit(120s)
  tab = open_after(0)
  open_records(tab, "Students")
  folders = night_after(0).grader.folders
  busiest = everyone.min_by(student => -folders[student].attempts.size) else 0
  expect row_of(tab, 1).starts_with("{name_of(busiest)} | {folders[busiest].attempts.size} | ")
  expect row_of(tab, 1).contains("Flooding")

  tab.click("Limit {name_of(busiest)}")
  expect text_of(tab, "#limited") == "1 limited"
  tab.click(css("#records button", text: name_of(busiest)))
  expect tab.is_checked("Limit this student")
}

data Line { name: Text, points: Int?, standing: Text, credit: Int = 0, credited: Text = "" }

Line is csv.Csv {
  name as "Student",
  points as "Points",
  standing as "Grade",
  credit as "Credit",
  credited as "Credited tests"
}

test "the download has everyone's grade, whatever is being searched for" with test_tabs {
  set_time_limit(120s)
  tab = open_after(0)
  open_records(tab, "Students")
  search(tab, "Maya")
  tab.click("Download all grades")
  lines = csv.decode<Line>(tab.downloads()[0].text(), ',')
  grader = night_after(0).grader
  expect lines.size == 300
  for student, folder in grader.folders {
    (points, standing): (Int?, Text) = match folder.attempts.last()?.stage {
      none => (none, "Nothing yet")
      some(:reported(_)) => (deserved_points(folder, grader.suite), "Provisional")
      some(_) => (none, "Waiting")
    }

    expect lines[student] == Line { name: name_of(student), points, standing }
  }
}

fn stored_points(attempt: Attempt, credited: [Test]) -> Int {
  passed = Test.all.filter(test => attempt.passed(test) or credited.has(test))
  points = passed.sum(test => Int(test.points))
  if attempt.submitted_at > 14_400 { max(0, points - 20) } else { points }
}

// Each report that could earn credit for a test: whether its attempt's stored result contradicts
// it, and whether that result is current.
fn covered_reports(attempts: [Attempt], test: Test, grader: Grader) -> List<(Bool, Bool)> {
  coverage = grader.credits.of(test)
  var found = List<(Bool, Bool)>()
  for attempt in attempts {
    for report in attempt.reports() {
      said_passed = report.passed[Int(test)]
      if report.at > 14_400 or coverage == :nobody { continue }
      if coverage == :right_code_failed and said_passed { continue }
      is_current = attempt.outcome(test)?.version == grader.suite.current(test)
      found.push((said_passed != attempt.passed(test), is_current))
    }
  }

  found
}

// The line that the rules call for, from the stored results alone.
fn expected_line(student: Student, grader: Grader) -> Line {
  attempts = grader.folders[student].attempts
  var counted = List<Attempt>()
  for is_late in [false, true] {
    if attempts.last_where(it => (it.submitted_at > 14_400) == is_late) is some(last) {
      counted.push(last)
    }
  }

  graded = counted.filter(it => it.stage is :reported(_))
  is_obsolete = graded.any(it => {
    Test.all.any(test => it.outcome(test)?.version != grader.suite.current(test))
  })

  credited = Test.all.filter(test => covered_reports(attempts, test, grader).any(it => it.0))
  awaits_audit = Test.all.any(test => {
    reports = covered_reports(attempts, test, grader)
    reports.any(((_, is_current)) => not is_current) and not reports.has((true, true))
  })

  standing = if counted.is_empty() {
    "Nothing yet"
  } else if is_obsolete {
    "Needs a rerun"
  } else if graded.size < counted.size {
    "Waiting"
  } else if awaits_audit {
    "Awaiting audit"
  } else if grader.now <= 16_200 {
    "Provisional"
  } else {
    "Final"
  }

  points = graded.map(it => stored_points(it, credited)).max()
  Line {
    name: name_of(student),
    points,
    standing,
    credit: (points else 0) - (graded.map(it => stored_points(it, [])).max() else 0),
    credited: credited.map(test => "{test.name}").join(" "),
  }
}

// Generated steps give the first three students varied nights. The fourth is in any crowd, and the
// last never submits.
fn check_spreadsheet(grader: Grader) {
  students: List<Student> = [0, 1, 2, 3, 299]
  lines = csv.decode<Line>(spreadsheet_of(students.map(it => row_for(it, grader))), ',')
  expect lines == students.map(it => expected_line(it, grader))
  for at, line in lines {
    if line.standing != "Final" { continue }
    expect line.points
      == deserved_points(grader.folders[students[at]], grader.suite, grader.credits)
  }
}

test "the spreadsheet is right after each step, before submissions close and after" (seed: u32) {
  set_time_limit(120s)
  var grader = after_steps([])
  for step in storm(seed) {
    take_steps(edit grader, [step], _ => {})
    check_spreadsheet(grader)
  }

  pass_time(edit grader, 16_200 - grader.now)
  last_moment: List<Step> = [:submit(0, 0, 0), :wait(1)]
  for step in last_moment + replacements_and_choices(seed) {
    take_steps(edit grader, [step], _ => {})
    check_spreadsheet(grader)
  }
}

fn download(tab: BrowserTab) -> List<Line> {
  open_records(tab, "Students")
  tab.click("Download all grades")
  file = tab.downloads().last() else panic("the button downloads a file")
  csv.decode<Line>(file.text(), ',')
}

test "a replacement takes Final out of the download, until each grade is rerun" with test_tabs {
  set_time_limit(240s)
  tab = open_after(130)
  closed = night_after(130).grader
  before = download(tab)
  expect before == everyone.map(it => expected_line(it, closed))
  expect before.any(it => it.standing == "Final") and before.any(it => it.standing == "Waiting")

  replace_test(tab, "part_hour", 9)
  reopened = download(tab)
  for student, line in before {
    expect reopened[student]
      == if line.points is none { line } else { Line { ..line, standing: "Needs a rerun" } }
  }

  forward(tab, 10)
  decisions: List<Decision> = [Decision { at: closed.now, choice: :replace(:part_hour, 9) }]
  regrading = night_after(140, decisions: decisions).grader
  midway = download(tab)
  expect midway == everyone.map(it => expected_line(it, regrading))
  expect midway.any(it => it.standing == "Final")
    and midway.any(it => it.standing == "Needs a rerun")

  finish(tab)
  expect download(tab) == everyone.map(student => {
    points = deserved_points(closed.folders[student], Suite(correct))
    Line { name: name_of(student), points, standing: "Final" }
  })
}

test "the download gives the credit, and names its test even where it adds nothing" {
  grader = after_choosing(:right_code_failed)
  text = spreadsheet_of(seven.map(it => row_for(it, grader)))
  expect text.lines().map(line => "{line.cut(',').1 else ""}") == [
    "Points,Grade,Credit,Credited tests",
    "100,Final,15,part_hour",
    "85,Final,0,",
    "85,Final,0,",
    "100,Final,0,part_hour",
    "100,Final,15,part_hour",
    "85,Final,0,",
    "80,Final,15,part_hour",
  ]
}

test "the table and the download show what credit adds to each grade" with test_tabs {
  set_time_limit(240s)
  tab = open_after(30, decisions: skip_limit_and_mend())
  finish(tab)
  give_credit(tab, "Anyone misled")
  lines = download(tab)
  var night = night_after(180, decisions: skip_limit_and_mend())
  expect night.decide(:give_credit(:part_hour, :anyone_misled))
  expect lines == everyone.map(it => expected_line(it, night.grader))
  expect lines.count(it => it.credit == 15) == 43

  // An on-time 75 becomes 90, and overtakes a late 80.
  overtaken = lines.first_where(it => it.credit == 10) else panic("one student gains just 10")
  search(tab, overtaken.name)
  expect tab.texts(css("#records thead th"))[3] == "Credit"
  expect row_of(tab, 1).contains(" | 90 | 10 | Final | ")
}

import test_tabs { css }
import ../../rules/steps { deserved_points }
import ../console { night_after, open_after, open_records, row_of, text_of }

with test_tabs

test "the busiest student is listed first, and can be limited from their row" {
  set_time_limit(120s)
  tab = open_after(0)
  open_records(tab, "Students")
  folders = night_after(0).grader.folders
  busiest = everyone.min_by(student => -folders[student].attempts.size) else 0
  expect row_of(tab, 1).starts_with("{name_of(busiest)} | {folders[busiest].attempts.size} | ")
  expect row_of(tab, 1).contains("Flooding")

  tab.click("Limit {name_of(busiest)}")
  expect text_of(tab, "#limited") == "1 limited"
  tab.click(css("#records button", text: name_of(busiest)))
  expect tab.is_checked("Limit this student")
}

data Line { name: Text, points: Int?, standing: Text }
Line is csv.Csv { name as "Student", points as "Points", standing as "Grade" }

test "the download has everyone's grade, whatever is being searched for" {
  set_time_limit(120s)
  tab = open_after(0)
  open_records(tab, "Students")
  tab.type(css("#records input[type=search]"), "Maya")
  tab.click("Download all grades")
  lines = csv.decode<Line>(tab.downloads()[0].text(), ',')
  grader = night_after(0).grader
  expect lines.size == 300
  for student, folder in grader.folders {
    (points, standing): (Int?, Text) = match folder.attempts.last()?.stage {
      none => (none, "Nothing yet")
      some(:reported(_)) => (deserved_points(folder, grader.suite), "Provisional")
      some(_) => (none, "Waiting")
    }

    expect lines[student] == Line { name: name_of(student), points, standing }
  }
}

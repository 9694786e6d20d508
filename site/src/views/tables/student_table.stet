import browser
import csv
import fields
import extra/data_table { DataTable, column }
import ../../rules/assignment { Student, everyone }
import ../../rules/credit { credited_tests }
import ../../rules/flooding { is_flooding }
import ../../rules/grade { Status }
import ../../rules/grader { Grader }
import ../../shift
import ../../simulation/names { name_of }
import ../statuses { status_label }
import ./parts { StudentLink, first_page }

pub data StudentRow {
  student: Student,
  name: Text,
  attempts: Int,
  points: Int?,
  credit: Int,
  credited_tests: Text,
  status: Status,
  standing: Text,
  is_flooding: Bool,

  // The column sorts and filters by `is_flooding`. This is its cell's word, for the search.
  flood_badge: Text?,
  is_limited: Bool,
}

pub StudentRow is fields.Fields

const columns = [
  column("name", "Student"),
  column("attempts", "Attempts"),
  column("points", "Points"),
  column("credit", "Credit"),
  column("standing", "Grade", filter: true),
  column("is_flooding", "Flooding", filter: true, also_shows: ["flood_badge"]),
  column("is_limited", "Limited", filter: true),
]

fn row_for(student: Student, grader: Grader) -> StudentRow {
  // The table and the download both show these, and the word is all that the download has.
  claim (result.standing == "Final") == (grader.grade(student).status == :final)
  claim result.points == grader.grade(student).points
  claim result.credit == grader.grade(student).credit

  grade = grader.grade(student)
  credited = credited_tests(grader.folders[student], grader.credits)
  is_in_flood = is_flooding(grader.folders[student], grader.now)
  StudentRow {
    student,
    name: name_of(student),
    attempts: grader.folders[student].attempts.size,
    points: grade.points,
    credit: grade.credit,
    credited_tests: credited.map(test => "{test.name}").join(" "),
    status: grade.status,
    standing: status_label(grade.status),
    is_flooding: is_in_flood,
    flood_badge: if is_in_flood { "Flooding" } else { none },
    is_limited: grader.policy.is_limited[student],
  }
}

fn spreadsheet_of(rows: [StudentRow]) -> Text {
  var writer = csv.Writer.for_people(',')
  writer.write_row(["Student", "Points", "Grade", "Credit", "Credited tests"])
  for row in rows {
    points = row.points.map(it => "{it}") else ""
    writer.write_row([row.name, points, row.standing, "{row.credit}", row.credited_tests])
  }

  writer.take_text()
}

pub view StudentTable() {
  var query = first_page

  live rows = everyone.map(student => row_for(student, shift.night.grader))
  live table = data_table.table(
    @rows,
    row => "{row.student}",
    columns,
    @query,
    default_sort: "-attempts",
    on.query: @query = value,
  )

  <p class="hint">
    "A grade is the better of the last on-time attempt and the last late one, after its penalty. "
    "Its points include any credit."
  </p>
  <DataTable table={@table} label="Students">
    view buttons() {
      <button on.click={Files.download(File([spreadsheet_of(@rows)], "grades.csv"))}>
        "Download all grades"
      </button>
    }
    view cell(row, field) {
      match field {
        "name" => <StudentLink student={row.student}/>
        "standing" => <span class="keyed grade-{row.status.name}">{row.standing}</span>
        "is_flooding" => if row.flood_badge is some(word) {
          <span class="badge warning">{word}</span>
        }
        "is_limited" => {
          <input
            type="checkbox"
            role="switch"
            aria-label="Limit {row.name}"
            checked={row.is_limited}
            on.change={shift.decide(:limit([row.student], checked))}
          />
        }
        else => "{@table.cell_text(row, field)}"
      }
    }
  </DataTable>
}

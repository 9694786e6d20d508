import fields
import extra/data_table { DataTable, column }
import ../../rules/assignment { Student }
import ../../rules/grader { GradeChange }
import ../../shift
import ../../simulation/names { name_of }
import ../statuses { describe_grade }
import ../wording { clock }
import ./parts { StudentLink, first_page }

pub data ChangeRow {
  id: Int,
  student: Student,
  name: Text,
  test: Text,
  at: Int,
  before: Int,
  after: Int,
  difference: Int,
}

pub ChangeRow is fields.Fields

const columns = [
  column("name", "Student"),
  column("test", "Test"),
  column("at", "Regraded", searchable: false),
  column("before", "Before"),
  column("after", "After"),
  column("difference", "Change"),
  column("grade", "Grade now", has_data: false),
]

pub view ChangeTable() {
  var query = first_page

  live changes = shift.night.grader.changes
  live rows = List.filled_by(@changes.size, id => row_for(id, @changes[id]))
  live table = data_table.table(@rows, row => "{row.id}", columns, @query, on.query: @query = value)
  live rises = @rows.count(row => row.difference > 0)
  live to_come = shift.plan.count(:regrade)

  <p class="hint">
    "A regrade has raised a grade {@rises.with_noun("time", "times")}, "
    "and lowered one {(@rows.size - @rises).with_noun("time", "times")}."
    if @to_come > 0 {
      " {@to_come.with_noun("regrade is", "regrades are")} still to come."
    }
  </p>
  <DataTable table={@table} label="Changed grades" empty="No rerun has changed a grade.">
    view cell(row, field) {
      match field {
        "name" => <StudentLink student={row.student}/>
        "at" => "{clock(row.at)}"
        "difference" if row.difference > 0 => <span class="badge success">"+{row.difference}"</span>
        "difference" => <span class="badge danger">"−{-row.difference}"</span>
        "grade" => "{describe_grade(shift.grades[row.student])}"
        else => "{@table.cell_text(row, field)}"
      }
    }
  </DataTable>
}

fn row_for(id: Int, take change: GradeChange) -> ChangeRow {
  GradeChange { student, test, at, before, after, .. } = take change
  name = name_of(student)
  ChangeRow { id, student, name, test: test.name, at, before, after, difference: after - before }
}

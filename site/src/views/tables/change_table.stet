import fields
import extra/data_table { DataTable, column }
import ../../rules/assignment { Student }
import ../../rules/grade { Grade }
import ../../rules/grade_change { Cause, GradeChange }
import ../../shift
import ../../simulation/names { name_of }
import ../statuses { describe_grade }
import ../wording { clock }
import ./parts { StudentLink, first_page }

pub data ChangeRow {
  id: Int,
  student: Student,
  name: Text,
  test: Text,
  moved_by: Text,
  at: Int,
  before: Int,
  after: Int,
  difference: Int,

  // The column sorts by `difference`. This is the "+15" or "−15" in its cell, for a search to find.
  signed_difference: Text,
  grade: Text,
}

pub ChangeRow is fields.Fields

const columns = [
  column("name", "Student"),
  column("test", "Test"),
  column("moved_by", "Moved by", filter: true),
  column("at", "At", searchable: false),
  column("before", "Before"),
  column("after", "After"),
  column("difference", "Change", also_shows: ["signed_difference"]),
  column("grade", "Grade now", sortable: false),
]

table cause_label(cause: Cause) -> Str {
  :regrade => "A regrade"
  :audit   => "An audit"
  :choice  => "Your choice"
}

fn describe_moves(cause: Cause, changes: [GradeChange]) -> Text {
  rises = changes.count(it => it.cause == cause and it.after > it.before)
  falls = changes.count(it => it.cause == cause and it.after < it.before)
  "{cause_label(cause)} has raised a grade {rises.with_noun("time", "times")}, "
    + "and lowered one {falls.with_noun("time", "times")}."
}

pub view ChangeTable() {
  var query = first_page

  live changes = shift.night.grader.changes
  live rows = List.filled_by(@changes.size, id => row_for(id, @changes[id], shift.grades))
  live table = data_table.table(@rows, row => "{row.id}", columns, @query, on.query: @query = value)
  live causes =
    Cause.all.filter(cause => cause == :regrade or @changes.any(it => it.cause == cause))
  live to_come = shift.plan.count(:regrade)

  <p class="hint">
    {@causes.map(cause => describe_moves(cause, @changes)).join(" ")}
    if @to_come > 0 {
      " {@to_come.with_noun("regrade is", "regrades are")} still to come."
    }
  </p>
  <DataTable table={@table} label="Changed grades" empty="No rerun has changed a grade.">
    view cell(row, field) {
      match field {
        "name" => <StudentLink student={row.student}/>
        "at" => "{clock(row.at)}"
        "difference" => {
          <span class="badge" class.success={row.difference > 0} class.danger={row.difference < 0}>
            {row.signed_difference}
          </span>
        }
        else => "{@table.cell_text(row, field)}"
      }
    }
  </DataTable>
}

fn row_for(id: Int, take change: GradeChange, grades: [Grade]) -> ChangeRow {
  GradeChange { student, test, cause, at, before, after } = take change
  (name, moved_by) = (name_of(student), cause_label(cause))
  ChangeRow {
    id,
    student,
    name,
    test: test.name,
    moved_by,
    at,
    before,
    after,
    difference: after - before,
    signed_difference: if after > before { "+{after - before}" } else { "−{before - after}" },
    grade: describe_grade(grades[student]),
  }
}

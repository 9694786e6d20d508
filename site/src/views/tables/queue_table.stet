import fields
import extra/data_table { DataTable, column }
import ../../rules/assignment { Student }
import ../../rules/grader { Grader }
import ../../rules/plan { Slot }
import ../../shift
import ../../simulation/names { name_of }
import ../job_looks { Look, look_of }
import ../places { explain_place }
import ../skip_button { SkipButton }
import ../wording { clock, exact_clock }
import ./parts { StudentLink, first_page }

pub data QueueRow {
  place: Int,
  student: Student,
  name: Text,
  index: Size,
  look: Look,
  kind: Text,
  submitted_at: Int,
  ends_at: Int,
}

pub QueueRow is fields.Fields

const columns = [
  column("name", "Student"),
  column("index", "Attempt", searchable: false),
  column("kind", "Kind", filter: true),
  column("submitted_at", "Submitted", searchable: false),
  column("place", "Place in line"),
  column("ends_at", "Result due", searchable: false),
  column("why", "Why there", cell_class: "wrap", has_data: false),
  data_table.actions_column("Skip", width: 80),
]

fn row_for(place: Int, slot: Slot, grader: Grader) -> QueueRow {
  look = look_of(slot.job, grader.policy)
  QueueRow {
    place,
    student: slot.job.student,
    name: name_of(slot.job.student),
    index: slot.job.index,
    look,
    kind: look.label,
    submitted_at: slot.job.submitted_at,
    ends_at: slot.ends_at,
  }
}

pub view QueueTable() {
  var query = first_page

  live slots = shift.plan.queued
  live rows = List.filled_by(@slots.size, i => row_for(i + 1, @slots[i], shift.night.grader))
  live table = data_table.table(
    @rows,
    row => "{row.student} {row.index}",
    columns,
    @query,
    on.query: @query = value,
  )

  <p class="hint">"This is the order that jobs will start in, if nothing else comes in."</p>
  <DataTable table={@table} label="Queue" empty="The queue is empty.">
    view cell(row, field) {
      match field {
        "name" => <StudentLink student={row.student}/>
        "index" => "{row.index + 1}"
        "kind" => <span class="keyed look-{row.look.name}">{row.kind}</span>
        "submitted_at" => "{exact_clock(row.submitted_at)}"
        "ends_at" => "{clock(row.ends_at)}"
        // This isn't in the row, so that it's only worded for the few that are showing.
        "why" => if @slots.get(row.place - 1) is some(slot) {
          <span class="hint">{explain_place(slot, shift.night.grader)}</span>
        }
        "actions" => <SkipButton student={row.student} index={row.index}/>
        else => "{@table.cell_text(row, field)}"
      }
    }
  </DataTable>
}

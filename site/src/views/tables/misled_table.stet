import fields
import extra/data_table { DataTable, column }
import ../../rules/assignment { Student, Test, everyone }
import ../../rules/credit { has_credit }
import ../../rules/grader { Grader }
import ../../rules/misled { Misled, Upshot }
import ../../shift
import ../../simulation/names { name_of }
import ../credit_choice { CreditChoices }
import ../wording { clock }
import ./parts { StudentLink, first_page }

// What a student was first told.
pub table Verdict   | label: Str {
  not_known_yet     | "Not known yet"
  wrong_code_passed | "Wrong code passed"
  right_code_failed | "Right code failed"
}

// With these, the table treats a verdict as its label, and its filter offers only those that some
// row has.
pub Verdict is Shown {
  fn text(self) -> Text { @label }
}

pub Verdict is FromText {
  fn read(text: Str) -> Verdict? { Verdict.all.first_where(it => it.label == text) }
}

pub data MisledRow {
  student: Student,
  name: Text,
  test: Text,
  told: Verdict,
  told_at: Int,
  upshot: Upshot,
  outcome: Text,
  has_credit: Bool,

  // The column sorts and filters by `has_credit`. This is its cell's word, for the search.
  credit_word: Text,
}

pub MisledRow is fields.Fields

const columns = [
  column("name", "Student"),
  column("test", "Test"),
  column("told", "First told that", filter: true),
  column("told_at", "At", searchable: false),
  column("outcome", "Last on-time attempt", filter: true),
  column("has_credit", "Has credit", filter: true, also_shows: ["credit_word"]),
]

table verdict_of(told_passed: Bool?) -> Verdict {
  none        => :not_known_yet
  some(true)  => :wrong_code_passed
  some(false) => :right_code_failed
}

table describe(upshot: Upshot) -> Str {
  :not_known_yet      => "Not known yet"
  :passes             => "Passes"
  :broke_working_code => "Fails, though an earlier one worked"
  :kept_a_bug         => "Fails"
}

fn is_credited(student: Student, test: Test, grader: Grader) -> Bool {
  has_credit(grader.folders[student], test, grader.credits.of(test))
}

fn row_for(misled: Misled, grader: Grader) -> MisledRow {
  is_given = is_credited(misled.student, misled.test, grader)
  MisledRow {
    student: misled.student,
    name: name_of(misled.student),
    test: misled.test.name,
    told: verdict_of(misled.told_passed),
    told_at: misled.told_at,
    upshot: misled.upshot,
    outcome: describe(misled.upshot),
    has_credit: is_given,
    credit_word: if is_given { "Yes" } else { "No" },
  }
}

pub view MisledTable() {
  var query = first_page

  live rows = shift.misled.map(it => row_for(it, shift.night.grader))
  live table = data_table.table(
    @rows,
    row => "{row.student} {row.test}",
    columns,
    @query,
    default_sort: "name",
    on.query: @query = value,
  )
  live to_come = shift.plan.count(:regrade) + shift.plan.count(:audit)

  <CreditChoices/>
  <p class="hint">
    "By midnight, these students had been given a result that the test now contradicts."
    if @to_come > 0 {
      " The list may grow, with {@to_come.with_noun("rerun", "reruns")} still to come."
    }
    if @rows.any(row => row.told == :not_known_yet) {
      " What some were first told isn't known yet, because an attempt that was reported by the "
      "time shown has yet to be rerun."
    }
  </p>
  <DataTable table={@table} label="Misled students" empty="Nobody is known to have been misled.">
    view cell(row, field) {
      match field {
        "name" => <StudentLink student={row.student}/>
        "told_at" if row.told == :not_known_yet => "By {clock(row.told_at)}"
        "told_at" => "{clock(row.told_at)}"
        "outcome" => {
          <span
            class="status"
            class.success={row.upshot == :passes}
            class.danger={row.upshot is :broke_working_code | :kept_a_bug}
          >
            {row.outcome}
          </span>
        }
        "has_credit" if row.has_credit => <span class="badge success">{row.credit_word}</span>
        "has_credit" => "{row.credit_word}"
        else => "{@table.cell_text(row, field)}"
      }
    }
  </DataTable>
  for test in Test.all { <UnlistedCredit test={test}/> }
}

// Credit outlasts a replacement until it's rerun, but a row above needs a current result.
view UnlistedCredit(test: Test) {
  live listed = Set.of(shift.misled.filter(it => it.test == test).map(it => it.student))
  live unlisted = everyone
    .filter(it => is_credited(it, test, shift.night.grader) and not @listed.has(it))
    .sorted_by(it => name_of(it))

  if not @unlisted.is_empty() {
    <details class="unlisted">
      <summary>
        "{@unlisted.size.with_noun("more student has", "more students have")} credit for {test.name}, "
        "from results that are yet to be rerun"
      </summary>
      <div class="row">
        for student in @unlisted { <StudentLink student={student}/> }
      </div>
    </details>
  }
}

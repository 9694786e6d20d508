import fields
import extra/data_table { column }
import ../../dialogs
import ../../rules/assignment { Test }
import ../../shift
import ../../simulation/night { Night }

pub data TestRow {
  test: Test,
  check: Text,
  version: Int,
  points: Int,
  pass_percent: Int?,
  disputes: Int,
}

pub TestRow is fields.Fields

const columns = [
  column("test", "Test"),
  column("check", "Expects", sortable: false),
  column("version", "Version"),
  column("points", "Points", cell_class: "wide-only"),
  column("pass_percent", "Pass first time"),
  column("disputes", "Disputes"),
  data_table.actions_column("Review", width: 100),
]

fn row_for(test: Test, night: Night) -> TestRow {
  suite = night.grader.suite
  var tried = 0, passed = 0
  for folder in night.grader.folders {
    if folder.attempts.first() is some(first) and first.has_current(test, suite) {
      tried += 1
      if first.passed(test) { passed += 1 }
    }
  }

  TestRow {
    test,
    check: "fee({test.stay}) == {suite.current(test).expected}",
    version: suite.current(test).number,
    points: test.points,
    pass_percent: if tried > 0 { passed * 100 / tried } else { none },
    disputes: night.disputes(test).size,
  }
}

pub view TestTable() {
  live rows = Test.all.map(test => row_for(test, shift.night))
  live table = data_table.table(@rows, row => "{row.test.name}", columns)

  <p class="hint">"A test that far fewer people pass than its neighbors deserves a second look."</p>
  <data_table.Table table={@table} label="Tests">
    view cell(row, field) {
      match field {
        "test" => <b>{row.test.name}</b>
        "check" => <code>{row.check}</code>
        "pass_percent" => if row.pass_percent is some(percent) {
          <span class="gauge" style.--percent="{percent}%"><span>"{percent}%"</span></span>
        } else {
          "Not run yet"
        }
        "actions" => {
          <button
            class="small"
            aria-label="Review {row.test.name}"
            on.click={dialogs.open(:test(row.test))}
          >
            "Review"
          </button>
        }
        else => "{@table.cell_text(row, field)}"
      }
    }
  </data_table.Table>
}

// What came of replacing a test. The briefing and the ending both say it.
import ../rules/credit_effect { could_rise }
import ../rules/grade_change { count_changed_grades }
import ../shift
import ./records

pub fn describe_fallout() -> Text {
  changed = count_changed_grades(shift.night.grader.changes)
  misled = Set.of(shift.misled.map(it => it.student)).size
  hedge = if shift.plan.count(:audit) > 0 { "at least " } else { "" }
  "{changed.with_noun("grade", "grades")} changed, and "
    + "{hedge}{misled.with_noun("student was", "students were")} misled before the deadline."
}

// Whatever else is going on, this follows it once the regrades are done.
pub view CreditOffer() {
  live count = if shift.plan.count(:regrade) > 0 { 0 } else { could_rise(shift.night.grader) }

  if @count > 0 {
    <span class="offer">
      " {@count.with_noun("grade", "grades")} would rise with credit for anyone misled. "
      <button class="link" on.click={records.show(:misled)}>"Choose who gets credit"</button>
    </span>
  }
}

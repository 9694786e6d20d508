// One student's night, newest attempt first.
import avatar { Avatar }
import icons { Icon }
import widgets/dialog
import ../dialogs
import ../rules/assignment { Student, Test, test_count }
import ../rules/attempt { Attempt, late_penalty }
import ../rules/credit { credited_tests, earliest_grounds }
import ../rules/grader { Grader }
import ../rules/misled { was_misleading }
import ../rules/turns { hold_length }
import ../shift
import ../simulation/names { name_of }
import ./places { describe_hold }
import ./results { ResultNames, Results }
import ./skip_button { SkipButton }
import ./statuses { describe_grade }
import ./switch { Switch }
import ./wording { clock, exact_clock, span }

pub view StudentSheet(student: Student) {
  live grade = shift.grades[student]
  live count = shift.night.grader.folders[student].attempts.size

  <dialog.Sheet
    class="student"
    side={:right}
    aria-label={name_of(student)}
    on.close={dialogs.close()}
  >
    <div class="stack">
      <header>
        <Avatar name={name_of(student)}/>
        <hgroup>
          <h2>{name_of(student)}</h2>
          <p class="keyed grade-{@grade.status.name}">{describe_grade(@grade)}</p>
        </hgroup>
        <button class="icon ghost" aria-label="Close" on.click={dialogs.close()}>
          <Icon name={icons.x}/>
        </button>
      </header>
      <Switch
        label="Limit this student"
        is_on={shift.night.grader.policy.is_limited[student]}
        on.flip={shift.decide(:limit([student], value))}
      >
        "Their attempts are still taken, but are held back for {span(hold_length)} after each turn."
      </Switch>
      if describe_hold(student, shift.night.grader) is some(hold) {
        <p class="keyed look-limited" id="hold">{hold}</p>
      }
      for words in describe_credit(student, shift.night.grader) {
        <p class="keyed grade-final credit">{words}</p>
      }
      if @count == 0 { <p class="empty">"They haven't submitted anything yet."</p> }
      <ol>
        for back in 1..=@count key @count - back {
          <AttemptRow student={student} index={@count - back}/>
        }
      </ol>
    </div>
  </dialog.Sheet>
}

// A sentence for each test that the student has credit for.
fn describe_credit(student: Student, grader: Grader) -> List<Text> {
  folder = grader.folders[student]
  Test.all.filter_map(test => {
    grounds = try earliest_grounds(folder, test, grader.credits.of(test))
    verdict = if grounds.report.passed[Int(test)] { "passed" } else { "failed" }
    is_obsolete = folder.attempts[grounds.index].has_obsolete(test, grader.suite)
    caveat = if is_obsolete { " That goes by a result that's yet to be rerun." } else { "" }
    "They have credit for {test.name}, since the report on attempt {grounds.index + 1} "
      + "at {clock(grounds.report.at)} wrongly said that it {verdict}.{caveat}"
  })
}

view AttemptRow(student: Student, index: Size) {
  folder = shift.night.grader.folders[student]
  attempt = folder.attempts.get(index) else return
  run = shift.night.grader.run_of(student, index)
  counts = attempt.stage is :reported(_) and not folder.is_superseded(index)
  credited = if counts { credited_tests(folder, shift.night.grader.credits) } else { [] }

  <li class="attempt">
    <div>
      <b>"Attempt {index + 1}"</b>
      <span class="hint">{exact_clock(attempt.submitted_at)}</span>
      if attempt.is_late() {
        <span class="badge danger">"Late, −{late_penalty}"</span>
      } else if not folder.is_superseded(index) {
        <span class="badge success">"Last on time"</span>
      }
    </div>
    <div>
      <Results attempt={attempt} running={run?.test}/>
      if attempt.stage is :reported(_) {
        <b class="score">"{attempt.score()} points"</b>
      } else {
        <SkipButton student={student} index={index}/>
      }
    </div>
    <ResultNames attempt={attempt} running={run?.test}/>
    if attempt.score(credited) > attempt.score() {
      <small class="with-credit">"With credit, it scores {attempt.score(credited)}."</small>
    }
    <p class="hint">{progress(attempt, shift.plan.slot_of(student, index)?.ends_at)}</p>
    for test in Test.all if was_misleading(attempt, test, shift.night.grader.suite) {
      verdict = if attempt.passed(test) { "failed" } else { "passed" }
      <p class="misled">"They were wrongly told that {test.name} {verdict}."</p>
    }
  </li>
}

fn progress(attempt: Attempt, due_at: Int?) -> Text {
  match (attempt.stage, due_at) {
    (:skipped(_), _) => "Skipped for a newer attempt."
    (:waiting, some(at)) => "Result due at {clock(at)}."
    (:waiting, none) => panic("the plan has every attempt that's waiting")
    (:reported(report), _) => {
      rerun = if due_at is some(at) { " Rerun due at {clock(at)}." } else { "" }
      told = match attempt.same_as {
        some(source) => "Same code as attempt {source + 1}. Told at once"
        none => "Told after {span(report.at - attempt.submitted_at)}"
      }

      "{told} that {report.passed.count(it => it)} of {test_count} passed.{rerun}"
    }
  }
}

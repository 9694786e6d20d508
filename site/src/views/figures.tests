import test_tabs
import ../simulation/night { Decision, shift_start }
import ./console { forward, measure_wait, night_after, open_after, text_of }

with test_tabs

test "the figures agree with a count of the folders" {
  set_time_limit(120s)
  tab = open_after(100)
  grader = night_after(100).grader
  var queued = List<(Int, Int)>(), total = 0, late = 0
  for student, folder in grader.folders {
    for index, attempt in folder.attempts {
      total += 1
      if attempt.submitted_at > 14_400 { late += 1 }
      if attempt.stage is :waiting and not grader.is_running(student, index) {
        queued.push((attempt.submitted_at, student))
      }
    }
  }

  (since, unluckiest) = queued.sorted()[0]
  students = Set.of(queued.map(it => it.1)).size
  expect text_of(tab, "#queued dd") == "{queued.size} | from {students} students"
  expect text_of(tab, "#oldest dd") == "{span(grader.now - since)} | {name_of(unluckiest)}"
  expect text_of(tab, "#submitted dd") == "{total.with_commas()} | {late} late, 0 skipped"
  expect text_of(tab, "#final dd") == "0 | none before 12:30 am"
  expect text_of(tab, "#wait .value") == span(measure_wait(grader))
}

test "the longest wait counts from the earliest attempt whose place was taken" {
  set_time_limit(120s)
  tab = open_after(0)
  tab.click("Skip superseded attempts")
  forward(tab, 90)
  grader = night_after(90, [Decision { at: shift_start, choice: :skip_superseded(true) }]).grader

  // All that each student has sent since their last attempt that got a machine.
  var unanswered = List<(Int, Int, Bool)>()
  for student, folder in grader.folders {
    for index, attempt in reverse folder.attempts {
      if attempt.stage is :reported(_) or grader.is_running(student, index) { break }
      unanswered.push((attempt.submitted_at, student, attempt.stage is :skipped(_)))
    }
  }

  (since, unluckiest, was_skipped) = unanswered.sorted()[0]
  expect was_skipped
  expect text_of(tab, "#oldest dd") == "{span(grader.now - since)} | {name_of(unluckiest)}"
  expect text_of(tab, "#wait .value") == span(measure_wait(grader))
}

test "Submitted adds how many were reused, once any have been" {
  set_time_limit(120s)
  tab = open_after(0)
  tab.click("Reuse results")
  expect text_of(tab, "#submitted dd") == "492 | 0 late, 0 skipped"

  forward(tab, 10)
  folders =
    night_after(10, [Decision { at: shift_start, choice: :reuse_results(true) }]).grader.folders
  total = folders.sum(it => it.attempts.size)
  at_once =
    folders.sum(folder => folder.attempts.count(it => it.reports().first()?.at == it.submitted_at))
  expect text_of(tab, "#submitted dd") == "{total} | 0 late, 0 skipped, {at_once} reused"
}

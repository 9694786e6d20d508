// Code that's sent again can take the results of an earlier attempt.
import ./assignment { Program, Student }
import ./deadline { closing, midnight, minute }
import ./flooding { is_flooding }
import ./grade { Grade }
import ./grader { Closed, Grader }
import ./misled { find_misled, was_misleading }
import ./queue { Policy }
import ./silence { longest_silence }
import ./testing/deserved { deserved_points }
import ./testing/logbook { Line, Logbook, is_out_of_turn }
import ./testing/referee { Referee }
import ./testing/samples { correct, wrong_overnight }
import ./testing/scenes {
  ann, bob, eleven_pm, grader_with, minutes_after, others_submit, report_times, set_limit,
  submit_at, ten_pm, wait_until,
}
import ./testing/steps { siege, storm, two_storms, watch_to_the_end, with_reuse }
import ./testing/stopwatch { Stopwatch }

const reusing = Policy { reuses_results: true }

// The grader, just after the last of Ann's submissions.
fn after_sending(sent: [(Int, Program)], policy: Policy = reusing) -> Grader {
  var grader = grader_with(policy)
  for (at, program) in sent { submit_at(edit grader, at, ann, program: program) }
  grader
}

// The number of the attempt that each of Ann's names, counting from 1.
fn named(grader: Grader) -> List<Int?> {
  grader.folders[ann].attempts.map(attempt => attempt.same_as.map(index => index + 1))
}

test "code that's sent again is reported at once, unless the switch is off" {
  sent = [(ten_pm, wrong_overnight), (ten_pm + 5 * minute, wrong_overnight)]
  grader = after_sending(sent)
  expect grader.is_idle() and grader.queue() == []
  expect report_times(grader, ann) == [ten_pm + minute, ten_pm + 5 * minute]
  expect named(grader) == [none, 1]
  expect grader.folders[ann].attempts[1].reports().map(it => it.passed)
    == [[true, true, true, true, true, true, false, true]]
  expect grader.grade(ann) == Grade { points: 85, status: :provisional }

  plain = after_sending(sent, policy: Policy {})
  expect report_times(plain, ann) == [ten_pm + minute, ten_pm + 6 * minute]
  expect named(plain) == [none, none]
}

test "the newest match is named, and another student's code is never one" {
  var grader = after_sending([(ten_pm, wrong_overnight), (ten_pm + 5 * minute, correct)])
  wait_until(edit grader, ten_pm + 10 * minute)
  expect grader.grade(ann).points == 100
  grader.submit(ann, wrong_overnight)
  expect grader.grade(ann).points == 85

  submit_at(edit grader, ten_pm + 15 * minute, ann, program: wrong_overnight)
  submit_at(edit grader, ten_pm + 20 * minute, bob, program: wrong_overnight)
  expect report_times(grader, ann) == minutes_after(ten_pm, [1, 6, 10, 15])
  expect named(grader) == [none, none, 1, 3] and grader.changes == []
  expect report_times(grader, bob) == [ten_pm + 21 * minute]
}

test "an attempt that's still running isn't a match" {
  grader = after_sending([(ten_pm, wrong_overnight), (ten_pm + 30, wrong_overnight)])
  expect report_times(grader, ann) == [ten_pm + 60, ten_pm + 90]
}

test "a reused attempt is late by its own time" {
  var grader = after_sending([eleven_pm, midnight, midnight + 1].map(at => (at, correct)))
  expect report_times(grader, ann)[1..] == [midnight, midnight + 1]
  expect grader.folders[ann].attempts.map(it => (it.is_late(), it.score()))
    == [(false, 100), (false, 100), (true, 80)]

  wait_until(edit grader, closing + 1)
  expect grader.grade(ann) == Grade { points: 100, status: :final }
  expect grader.submit(ann, correct) fails Closed {}
}

test "a held student gets a reused result at once, and it isn't a turn" {
  (skips_superseded, second_told_at) =
    each<(Bool, Int?)>((false, ten_pm + 8 * minute), (true, none))
  var grader = grader_with(Policy { ..reusing, skips_superseded })
  set_limit(edit grader, ann, true)
  submit_at(edit grader, ten_pm, ann, program: wrong_overnight)
  others_submit(edit grader, ten_pm + 5 * minute, 12)
  submit_at(edit grader, ten_pm + 5 * minute + 10, ann)
  submit_at(edit grader, ten_pm + 5 * minute + 20, ann, program: wrong_overnight)
  expect grader.turns.last[ann].hold_end() == ten_pm + 15 * minute
  expect report_times(grader, ann) == [ten_pm + minute, second_told_at, ten_pm + 5 * minute + 20]

  wait_until(edit grader, ten_pm + 10 * minute)
  expect grader.grade(ann) == Grade { points: 85, status: :provisional }
}

test "code that fails the same tests with another answer isn't the same" {
  other = Program { answers: [0, 0, 3, 6, 9, 20, 24, 140] }
  grader = after_sending([(ten_pm, wrong_overnight), (ten_pm + 100, other)])
  expect report_times(grader, ann) == [ten_pm + 60, ten_pm + 160]
}

test "the switch only affects what arrives while it's on" {
  var grader = after_sending([(ten_pm, wrong_overnight)], policy: Policy {})
  others_submit(edit grader, ten_pm + 100, 6)
  submit_at(edit grader, ten_pm + 110, ann, program: wrong_overnight)
  grader.set_policy(reusing)
  submit_at(edit grader, ten_pm + 120, ann, program: wrong_overnight)
  grader.set_policy(Policy {})
  submit_at(edit grader, ten_pm + 130, ann, program: wrong_overnight)
  expect report_times(grader, ann) == [ten_pm + 60, ten_pm + 220, ten_pm + 120, ten_pm + 220]
  expect named(grader) == [none, none, 1, none]
}

test "an attempt stays in the queue when a match is reported later" {
  var grader = after_sending([(ten_pm, wrong_overnight)])
  others_submit(edit grader, ten_pm, 11)
  submit_at(edit grader, ten_pm + 10, ann, program: wrong_overnight)
  expect report_times(grader, ann) == [ten_pm + 60, ten_pm + 180]
}

test "reused attempts count toward flooding" {
  grader = after_sending(List.filled_by(6, i => (ten_pm + i * 100, wrong_overnight)))
  expect named(grader) == [none, 1, 2, 3, 4, 5] and is_flooding(grader.folders[ann], grader.now)
}

test "an obsolete result is never reused, so nobody hears from a test that has been replaced" {
  var grader = after_sending([(ten_pm, wrong_overnight)])
  wait_until(edit grader, ten_pm + 100)
  expect grader.replace_test(:overnight, 20)
  grader.submit(ann, wrong_overnight)
  expect report_times(grader, ann) == [ten_pm + 60, ten_pm + 160] and named(grader) == [none, none]
}

test "once a match has been audited, it gives its new result, even if a newer one hasn't been" {
  var grader = after_sending([
    (ten_pm, wrong_overnight),
    (ten_pm + 100, wrong_overnight),
    (ten_pm + 200, correct),
  ])
  others_submit(edit grader, ten_pm + 300, 5)
  expect grader.replace_test(:overnight, 20)

  // The one free machine regrades the third attempt, audits the first, and begins on the second.
  submit_at(edit grader, ten_pm + 325, ann, program: wrong_overnight)
  expect named(grader) == [none, 1, none, 1]
  expect grader.folders[ann].attempts[3].reports().map(it => it.passed) == [[true; 8]]
}

test "a reused attempt is regraded like any other, and its report can have misled" {
  var grader = after_sending([(ten_pm, wrong_overnight), (ten_pm + 100, wrong_overnight)])
  expect grader.replace_test(:overnight, 20) and grader.grade(ann).status == :obsolete
  wait_until(edit grader, ten_pm + 110)
  expect grader.changes.map(it => (it.cause, it.before, it.after)) == [(:regrade, 85, 100)]
  expect grader.folders[ann].attempts.all(it => was_misleading(it, :overnight, grader.suite))
}

// Ann's second attempt has waited since 10:05:10 behind twelve others. Her third came 10 s later,
// and was reused.
fn reused_while_waiting(policy: Policy) -> Grader {
  var grader = after_sending([(ten_pm, wrong_overnight)], policy: policy)
  others_submit(edit grader, ten_pm + 300, 12)
  submit_at(edit grader, ten_pm + 310, ann)
  submit_at(edit grader, ten_pm + 320, ann, program: wrong_overnight)
  grader
}

fn places(grader: Grader) -> List<Int> {
  grader.queue().filter(job => job.student == ann).map(job => job.in_line_since)
}

test "a skipped attempt's place passes over a reused one, to the next that's waiting" {
  var grader = reused_while_waiting(Policy { ..reusing, is_fair: each(true, false) })
  others_submit(edit grader, ten_pm + 330, 6)
  submit_at(edit grader, ten_pm + 340, ann)
  expect grader.skip(ann, 1)
  expect places(grader) == [ten_pm + 310]
  expect report_times(grader, ann) == [ten_pm + 60, none, ten_pm + 320, ten_pm + 480]
}

test "a student who was left with nothing waiting has no place to come back to" {
  var grader = reused_while_waiting(Policy { ..reusing, skips_superseded: true })
  submit_at(edit grader, ten_pm + 321, ann)
  expect places(grader) == [ten_pm + 321]
}

test "a place passes over a skipped attempt that had nobody to leave its own to" {
  var grader = reused_while_waiting(reusing)
  submit_at(edit grader, ten_pm + 325, ann)
  submit_at(edit grader, ten_pm + 330, ann, program: wrong_overnight)
  expect grader.skip(ann, 3)
  submit_at(edit grader, ten_pm + 340, ann)
  expect places(grader) == [ten_pm + 310, ten_pm + 340]
  expect grader.skip(ann, 1)
  expect places(grader) == [ten_pm + 310]
}

// In the generated runs below, some attempts of these students are reused and others wait. The
// logbook checks each arrival against its own record of results.
const resenders: List<Student> = [0, 1, 2]

test "whatever is reused, each job is needed and starts in its turn, and silences are timed" (
  seed: u32,
  has_limits: Bool,
) {
  set_time_limit(240s)
  var logbook = Logbook(), referee = Referee(), stopwatch = Stopwatch()
  steps = if has_limits { siege(seed) } else { storm(seed) }
  last = watch_to_the_end(with_reuse(steps, seed), grader => {
    logbook.watch(grader)
    referee.watch(grader)
    stopwatch.watch(grader)
    if grader.machines.any(it => it is none) { expect logbook.line(grader) == Line {} }
  })

  expect logbook.starts.first_where(it => it.needed != it.kind or is_out_of_turn(it)) == none
  expect referee.fouls == []
  expect longest_silence(last.folders) == stopwatch.longest
}

test "whatever is reused, the grades, their changes and who was misled are the logbook's" (
  seed: u32,
) {
  set_time_limit(240s)
  var logbook = Logbook()
  last = watch_to_the_end(with_reuse(two_storms(seed), seed), grader => {
    logbook.watch(grader)
    expect grader.changes == logbook.changes
    for student in resenders {
      expect grader.grade(student) == logbook.grade(student, grader.suite, grader.now)
    }
  })

  expect find_misled(last) == logbook.misled(last.suite, sees_all: true)
  for student in resenders {
    expect last.grade(student).points
      == deserved_points(last.folders[student], last.suite, last.credits)
  }
}

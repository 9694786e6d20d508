// The owner's cases for reusing results, and the odd ones around them.
import ./assignment { Program, Student }
import ./deadline { closing, hour, midnight, minute }
import ./flooding { is_flooding }
import ./grade { Grade }
import ./grader { Closed, Grader }
import ./misled { was_misleading }
import ./queue { Policy }
import ./suite { Suite }
import ./testing/samples { correct }
import ./testing/scenes { run_until_idle, set_limit, wait_until }

// Her number is above the others', so she wins no tie by it.
pub const ann: Student = 299
const bob: Student = 298

// This fails only overnight, and scores 85.
pub const code_a = Program { answers: [0, 0, 3, 6, 9, 20, 20, 140] }
const code_b = correct

const ten = 2 * hour
const reusing = Policy { reuses_results: true }

fn send(edit grader: Grader, at: Int, program: Program, student: Student = ann) {
  wait_until(edit grader, at)
  grader.submit(student, program)
}

// The grader, just after the last of Ann's submissions.
pub fn after_sending(sent: [(Int, Program)], policy: Policy = reusing) -> Grader {
  var grader = Grader(Suite(correct))
  grader.set_policy(policy)
  for (at, program) in sent { send(edit grader, at, program) }
  grader
}

fn others_send(edit grader: Grader, at: Int, count: Int) {
  for _ in 0..count {
    other = grader.folders.find_where(it => it.attempts.is_empty()) else panic("the class is large")
    send(edit grader, at, correct, student: other)
  }
}

// When each attempt is first reported if no more come in, or none if it's skipped.
fn told_at(take grader: Grader, student: Student = ann) -> List<Int?> {
  run_until_idle(edit grader)
  grader.folders[student].attempts.map(attempt => attempt.reports().first()?.at)
}

// The number of the attempt that each of Ann's names, counting from 1.
fn named(grader: Grader) -> List<Int?> {
  grader.folders[ann].attempts.map(attempt => attempt.same_as.map(index => index + 1))
}

test "case 1: code that's sent again is reported at once, unless the switch is off" {
  sent = [(ten, code_a), (ten + 5 * minute, code_a)]
  grader = after_sending(sent)
  expect grader.is_idle() and grader.queue() == []
  expect told_at(grader) == [ten + minute, ten + 5 * minute] and named(grader) == [none, 1]
  expect grader.folders[ann].attempts[1].reports().map(it => it.passed)
    == [[true, true, true, true, true, true, false, true]]
  expect grader.grade(ann) == Grade { points: 85, status: :provisional }

  plain = after_sending(sent, policy: Policy {})
  expect told_at(plain) == [ten + minute, ten + 6 * minute] and named(plain) == [none, none]
}

test "case 2: the newest match is named, and another student's code is never one" {
  var grader = after_sending([(ten, code_a), (ten + 5 * minute, code_b)])
  wait_until(edit grader, ten + 10 * minute)
  expect grader.grade(ann).points == 100
  grader.submit(ann, code_a)
  expect grader.grade(ann).points == 85

  send(edit grader, ten + 15 * minute, code_a)
  send(edit grader, ten + 20 * minute, code_a, student: bob)
  expect told_at(grader) == [1, 6, 10, 15].map(it => some(ten + it * minute))
  expect named(grader) == [none, none, 1, 3] and grader.changes == []
  expect told_at(grader, student: bob) == [ten + 21 * minute]
}

test "case 3: an attempt that's still running isn't a match" {
  expect told_at(after_sending([(ten, code_a), (ten + 30, code_a)])) == [ten + 60, ten + 90]
}

test "case 4: a reused attempt is late by its own time" {
  var grader = after_sending([3 * hour, midnight, midnight + 1].map(at => (at, code_b)))
  expect told_at(grader)[1..] == [midnight, midnight + 1]
  expect grader.folders[ann].attempts.map(it => (it.is_late(), it.score()))
    == [(false, 100), (false, 100), (true, 80)]

  wait_until(edit grader, closing + 1)
  expect grader.grade(ann) == Grade { points: 100, status: :final }
  expect grader.submit(ann, code_b) fails Closed {}
}

test "case 5: a held student gets it at once, and it isn't a turn" {
  (skips_superseded, b_told_at) = each<(Bool, Int?)>((false, ten + 8 * minute), (true, none))
  var grader = after_sending([], policy: Policy { ..reusing, skips_superseded })
  set_limit(edit grader, ann, true)
  send(edit grader, ten, code_a)
  others_send(edit grader, ten + 5 * minute, 12)
  send(edit grader, ten + 5 * minute + 10, code_b)
  send(edit grader, ten + 5 * minute + 20, code_a)
  expect grader.turns[ann].hold_end() == ten + 15 * minute
  expect told_at(grader) == [ten + minute, b_told_at, ten + 5 * minute + 20]

  wait_until(edit grader, ten + 10 * minute)
  expect grader.grade(ann) == Grade { points: 85, status: :provisional }
}

test "code that fails the same tests with another answer isn't the same" {
  other = Program { answers: [0, 0, 3, 6, 9, 20, 24, 140] }
  expect told_at(after_sending([(ten, code_a), (ten + 100, other)])) == [ten + 60, ten + 160]
}

test "the switch only affects what arrives while it's on" {
  var grader = after_sending([(ten, code_a)], policy: Policy {})
  others_send(edit grader, ten + 100, 6)
  send(edit grader, ten + 110, code_a)
  grader.set_policy(reusing)
  send(edit grader, ten + 120, code_a)
  grader.set_policy(Policy {})
  send(edit grader, ten + 130, code_a)
  expect told_at(grader) == [ten + 60, ten + 220, ten + 120, ten + 220]
  expect named(grader) == [none, none, 1, none]
}

test "an attempt stays in the queue when a match is reported later" {
  var grader = after_sending([(ten, code_a)])
  others_send(edit grader, ten, 11)
  send(edit grader, ten + 10, code_a)
  expect told_at(grader) == [ten + 60, ten + 180]
}

test "reused attempts count toward flooding" {
  grader = after_sending(List.filled_by(6, i => (ten + i * 100, code_a)))
  expect named(grader) == [none, 1, 2, 3, 4, 5] and is_flooding(grader.folders[ann], grader.now)
}

test "an obsolete result is never reused, so nobody hears from a test that has been replaced" {
  var grader = after_sending([(ten, code_a)])
  wait_until(edit grader, ten + 100)
  expect grader.replace_test(:overnight, 20)
  grader.submit(ann, code_a)
  expect told_at(grader) == [ten + 60, ten + 160] and named(grader) == [none, none]
}

test "once a match has been audited, it gives its new result, even if a newer one hasn't been" {
  var grader = after_sending([(ten, code_a), (ten + 100, code_a), (ten + 200, code_b)])
  others_send(edit grader, ten + 300, 5)
  expect grader.replace_test(:overnight, 20)

  // The one free machine regrades the third attempt, audits the first, and begins on the second.
  send(edit grader, ten + 325, code_a)
  expect named(grader) == [none, 1, none, 1]
  expect grader.folders[ann].attempts[3].reports().map(it => it.passed) == [[true; 8]]
}

test "a reused attempt is regraded like any other, and its report can have misled" {
  var grader = after_sending([(ten, code_a), (ten + 100, code_a)])
  expect grader.replace_test(:overnight, 20) and grader.grade(ann).status == :obsolete
  wait_until(edit grader, ten + 110)
  expect grader.changes.map(it => (it.cause, it.before, it.after)) == [(:regrade, 85, 100)]
  expect grader.folders[ann].attempts.all(it => was_misleading(it, :overnight, grader.suite))
}

// Ann's B has waited since 10:05:10 behind twelve others, and her A was reused 10 s later.
fn reused_while_waiting(policy: Policy) -> Grader {
  var grader = after_sending([(ten, code_a)], policy: policy)
  others_send(edit grader, ten + 300, 12)
  send(edit grader, ten + 310, code_b)
  send(edit grader, ten + 320, code_a)
  grader
}

fn places(grader: Grader) -> List<Int> {
  grader.queue().filter(job => job.student == ann).map(job => job.in_line_since)
}

test "a skipped attempt's place passes over a reused one, to the next that's waiting" {
  var grader = reused_while_waiting(Policy { ..reusing, is_fair: each(true, false) })
  others_send(edit grader, ten + 330, 6)
  send(edit grader, ten + 340, code_b)
  expect grader.skip(ann, 1)
  expect places(grader) == [ten + 310]
  expect told_at(grader) == [ten + 60, none, ten + 320, ten + 480]
}

test "a student who was left with nothing waiting has no place to come back to" {
  var grader = reused_while_waiting(Policy { ..reusing, skips_superseded: true })
  send(edit grader, ten + 321, code_b)
  expect places(grader) == [ten + 321]
}

test "a place passes over a skipped attempt that had nobody to leave its own to" {
  var grader = reused_while_waiting(reusing)
  send(edit grader, ten + 325, code_b)
  send(edit grader, ten + 330, code_a)
  expect grader.skip(ann, 3)
  send(edit grader, ten + 340, code_b)
  expect places(grader) == [ten + 310, ten + 340]
  expect grader.skip(ann, 1)
  expect places(grader) == [ten + 310]
}

// Skipping costs a student nothing in line.
import ./assignment { Program, Student }
import ./deadline { closing, midnight, minute }
import ./grader { Grader }
import ./plan { Plan }
import ./queue { Policy }
import ./testing/referee { Referee }
import ./testing/scenes {
  ann, eleven_pm, grader_with, others_submit, pass_time, report_times, set_limit, submit_at,
}
import ./testing/steps { Step, after_steps, watch_steps }

const skipping = Policy { skips_superseded: true }

// Six others take the machines at `start`. Ann submits 10 s later, six more at 20 s, and Ann again
// at 30 s.
fn crowd_round_ann(edit grader: Grader, start: Int) {
  others_submit(edit grader, start, 6)
  submit_at(edit grader, start + 10, ann)
  others_submit(edit grader, start + 20, 6)
  submit_at(edit grader, start + 30, ann)
}

fn ann_in_a_crowd(policy: Policy, start: Int) -> Grader {
  var grader = grader_with(policy)
  crowd_round_ann(edit grader, start)
  grader
}

test "an attempt stands where the first of those skipped for it stood" {
  var grader = ann_in_a_crowd(Policy { ..skipping, is_fair: each(true, false) }, eleven_pm)
  submit_at(edit grader, eleven_pm + 40, ann)
  expect report_times(grader, ann) == [none, none, eleven_pm + 2 * minute]
}

test "the plan has an attempt in the place that it took, with its own time of submission" {
  var grader = ann_in_a_crowd(skipping, eleven_pm)
  submit_at(edit grader, eleven_pm + 40, ann)
  pass_time(edit grader, 10)
  plan = Plan.of(grader)
  first = plan.queued[0]
  expect first.job.student == ann and first.job.index == 2
  expect first.job.submitted_at == eleven_pm + 40 and first.ends_at == eleven_pm + 2 * minute
  expect plan.longest_waiting().map(it => (it.student, grader.now - it.in_line_since)) == (ann, 40)
}

test "a skip by hand passes the place on too" {
  var grader = ann_in_a_crowd(Policy { is_fair: each(true, false) }, eleven_pm)
  pass_time(edit grader, 10)
  expect grader.skip(ann, 0)
  expect report_times(grader, ann) == [none, eleven_pm + 2 * minute]
}

// Ann is limited, and had a turn five minutes before the crowd came.
fn ann_held_in_a_crowd() -> Grader {
  var grader = grader_with(skipping)
  set_limit(edit grader, ann, true)
  submit_at(edit grader, eleven_pm - 5 * minute, ann)
  crowd_round_ann(edit grader, eleven_pm)
  grader
}

test "a held student goes behind the others, whatever place they took" {
  var grader = ann_held_in_a_crowd()
  submit_at(edit grader, eleven_pm + 40, ann)
  expect report_times(grader, ann)[1..] == [none, none, eleven_pm + 3 * minute]
}

test "a held student has the place that they took once the limit is lifted" {
  var grader = ann_held_in_a_crowd()
  grader.set_policy(skipping)
  expect report_times(grader, ann)[1..] == [none, eleven_pm + 2 * minute]
}

test "a place is used up once its student gets a machine" {
  var grader = ann_in_a_crowd(skipping, eleven_pm)
  submit_at(edit grader, eleven_pm + 40, ann)
  others_submit(edit grader, eleven_pm + 70, 6)
  submit_at(edit grader, eleven_pm + 80, ann)
  expect grader.is_running(ann, 2)
  expect report_times(grader, ann) == [none, none, eleven_pm + 2 * minute, eleven_pm + 4 * minute]
}

test "the last on-time attempt takes the place, and a late one is still late" {
  var grader = ann_in_a_crowd(skipping, midnight - 30)
  submit_at(edit grader, midnight + 1, ann)
  expect grader.folders[ann].attempts.map(it => it.is_late()) == [false, false, true]
  expect report_times(grader, ann) == [none, midnight + 90, midnight + 150]
}

// These steps, once the machines are busy and a line has formed.
fn on_a_busy_night(is_fair: Bool, skips: Bool, steps: [Step]) -> List<Step> {
  opening: List<Step> = [:set_policy(is_fair, skips, 2, none), :crowd(2, 1)]
  opening + steps
}

test "whatever is skipped, nobody has two turns while another student waits for one" (
  skips: Bool,
  steps: List<Step>,
) {
  set_time_limit(120s)
  var referee = Referee()
  _ = watch_steps(on_a_busy_night(true, skips, steps), grader => referee.watch(grader))
  expect referee.fouls == []
}

// When the student next hears of a new attempt from `first` on, if no more come in.
fn next_result(take grader: Grader, student: Student, first: Size) -> Int {
  while not grader.tick()
    .any(it => it.student == student and it.kind == :first_run and it.index >= first) {}
  grader.now
}

// No step sends this code, so it needs a machine even while results are being reused.
const new_code = Program { answers: [1; 8] }

fn check_skip(take grader: Grader, pick: u8) {
  waiting = grader.queue().filter(job => job.kind == :first_run)
  if waiting.is_empty() or grader.now > closing { return }
  job = waiting[Int(pick) % waiting.size]

  // New code can call off the regrade of a later, reused attempt, with a skip or without.
  var unskipped = copy grader
  if grader.queue()
      .any(it => it.student == job.student and it.kind == :regrade and it.index > job.index) {
    unskipped.set_policy(Policy { ..grader.policy, skips_superseded: false })
    unskipped.submit(job.student, new_code)
  }

  without_a_skip = next_result(unskipped, job.student, job.index)
  grader.submit(job.student, new_code)
  _ = grader.skip(job.student, job.index)
  expect next_result(grader, job.student, job.index) == without_a_skip
}

test "a skip, by hand or by the switch, doesn't move its student's next result" (
  is_fair: Bool,
  skips: Bool,
  steps: List<Step>,
  pick: u8,
) {
  set_time_limit(120s)
  check_skip(after_steps(on_a_busy_night(is_fair, skips, steps)), pick)
}

test "nor does it when a later attempt was reused, and is waiting for a regrade" {
  steps: List<Step> = [
    :crowd(0, 1), :crowd(1, 2), :crowd(1, 1), :reuse(true), :crowd(0, 0), :flip(0),
  ]
  check_skip(after_steps(on_a_busy_night(each(false, true), false, steps)), 0)
}

import ./deadline { closing }
import ./testing/samples { correct }
import ./testing/steps { Step, after_steps, siege, with_reuse }

// Runs the grader dry, and returns the machine, student, attempt and end of each job.
fn what_happens(take grader: Grader) -> List<(Int, Int, Int, Int)> {
  var ended = List<(Int, Int, Int, Int)>()
  while not grader.is_idle() {
    before = copy grader.machines
    _ = grader.tick()
    for machine, state in before {
      if state is some(run) and grader.machines[machine]?.job != run.job {
        ended.push((machine, run.job.student, run.job.index, grader.now))
      }
    }
  }

  ended.sorted()
}

fn check_slots(grader: Grader) {
  planned: List<(Int, Int, Int, Int)> = Plan.of(grader)
    .slots()
    .map(slot => (Int(slot.machine), Int(slot.job.student), Int(slot.job.index), slot.ends_at))
  expect planned.sorted() == what_happens(grader)
}

fn check_newcomer_wait(take grader: Grader) {
  if grader.now > closing { return }
  promised = grader.now + Plan.of(grader).newcomer_wait
  grader.submit(299, correct)
  while grader.grade(299).points is none { _ = grader.tick() }
  expect grader.now == promised
}

test "the plan is just what the grader goes on to do" (steps: List<Step>) {
  set_time_limit(120s)
  check_slots(after_steps(steps))
}

test "a newcomer waits just as long as the plan says" (steps: List<Step>) {
  set_time_limit(120s)
  check_newcomer_wait(after_steps(steps))
}

test "the plan and a newcomer's wait allow for holds that will end" (seed: u32) {
  set_time_limit(120s)
  grader = after_steps(siege(seed))
  check_slots(grader)
  check_newcomer_wait(grader)
}

test "a newcomer goes ahead of someone whose turn came in the same second" {
  grader = after_steps([:submit(0, 0, 0), :wait(1), :submit(0, 0, 0), :submit(0, 0, 1)])
  expect Plan.of(grader).newcomer_wait == 59 + 60
}

test "a newcomer goes ahead of the attempts that a planned turn will hold" {
  grader = after_steps([:crowd(0, 0), :set_policy(false, false, 0, 0), :submit(0, 0, 2)])
  expect Plan.of(grader).newcomer_wait == 60 + 60
}

test "whatever is reused, the plan and a newcomer's wait are what the grader goes on to do" (
  seed: u32,
) {
  set_time_limit(120s)
  grader = after_steps(with_reuse(siege(seed), seed))
  check_slots(grader)
  check_newcomer_wait(grader)
}

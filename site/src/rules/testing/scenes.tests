// What a test needs to play out a scene on a grader by hand.
import ../assignment { Student }
import ../grader { Grader }

pub fn pass_time(edit grader: Grader, seconds: Int) {
  for _ in 0..seconds { _ = grader.tick() }
}

pub fn wait_until(edit grader: Grader, at: Int) { pass_time(edit grader, at - grader.now) }

pub fn run_until_idle(edit grader: Grader) {
  while not grader.is_idle() { _ = grader.tick() }
}

pub fn set_limit(edit grader: Grader, student: Student, is_limited: Bool) {
  var policy = copy grader.policy
  policy.is_limited[student] = is_limited
  grader.set_policy(policy)
}

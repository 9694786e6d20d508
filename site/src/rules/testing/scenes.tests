// What a test needs to play out a scene on a grader by hand.
import ../assignment { Program, Student }
import ../deadline { hour, minute }
import ../grader { Grader }
import ../queue { Policy }
import ../suite { Suite }
import ./samples { correct }

// Their numbers are above those of the others in a scene, so they win no tie by them.
pub const ann: Student = 293
pub const bob: Student = 294
pub const cy: Student = 295
pub const di: Student = 296
pub const eve: Student = 297
pub const fay: Student = 298
pub const gus: Student = 299

pub const ten_pm = 2 * hour
pub const eleven_pm = 3 * hour

// A grader at 8 pm, whose tests are all right.
pub fn grader_with(policy: Policy) -> Grader {
  var grader = Grader(Suite(correct))
  grader.set_policy(policy)
  grader
}

pub fn pass_time(edit grader: Grader, seconds: Int) {
  for _ in 0..seconds { _ = grader.tick() }
}

pub fn wait_until(edit grader: Grader, at: Int) { pass_time(edit grader, at - grader.now) }

pub fn run_until_idle(edit grader: Grader) {
  while not grader.is_idle() { _ = grader.tick() }
}

pub fn submit_at(edit grader: Grader, at: Int, student: Student, program: Program = correct) {
  wait_until(edit grader, at)
  grader.submit(student, program)
}

// Has `count` students submit, who haven't before.
pub fn others_submit(edit grader: Grader, at: Int, count: Int) {
  for _ in 0..count {
    other = grader.folders[..ann].find_where(it => it.attempts.is_empty())
      else panic("the class is large")
    submit_at(edit grader, at, other)
  }
}

pub fn set_limit(edit grader: Grader, student: Student, is_limited: Bool) {
  var policy = copy grader.policy
  policy.is_limited[student] = is_limited
  grader.set_policy(policy)
}

// When each of the student's attempts is first reported if no more come in, or none if it's
// skipped.
pub fn report_times(take grader: Grader, student: Student) -> List<Int?> {
  run_until_idle(edit grader)
  grader.folders[student].attempts.map(attempt => match attempt.stage {
    :reported(report) => some(report.at)
    :skipped(_) => none
    :waiting => panic("the machines have stopped with work to do")
  })
}

// This spells out what `report_times` should give.
pub fn minutes_after(start: Int, minutes: [Int?]) -> List<Int?> {
  minutes.map(it => it.map(count => start + count * minute))
}

// The whole night: the class, the grader, and what the teaching assistant has decided. The same
// seed and decisions always give the same night, which is how it's saved and rewound.
import json { Json }
import random
import ../rules/assignment { Student, Test, class_size, full_run_seconds }
import ../rules/credit { Coverage }
import ../rules/deadline { closing, hour, minute }
import ../rules/grader { Grader, keeps_folders }
import ../rules/plan { Plan }
import ../rules/queue { Policy, RerunShare }
import ../rules/suite { Suite, Version }
import ./person { Person }
import ./programs { with_bugs }

// The assistant comes on duty at 10:30 pm, when a queue has begun to form.
pub const shift_start = 2 * hour + 30 * minute

// The staff's own program has one of these bugs, so one test expects the wrong answer.
const possible_faults: [Test; 4] = [:exact_hours, :part_hour, :overnight, :free_limit]

pub type Choice =
  | take_turns(Bool)
  | skip_superseded(Bool)
  | skip(student: Student, index: u16)
  | limit(students: List<Student>, is_limited: Bool)
  | share_with_reruns(RerunShare)
  | replace(test: Test, expected: Int)
  | give_credit(test: Test, coverage: Coverage)
  | reuse_results(Bool)

pub Choice is Json

pub data Decision { at: Int, choice: Choice }
pub Decision is Json

pub data Complaint { student: Student, at: Int, test: Test, version: Version, answer: Int }

pub type Night {
  pub readonly seed: u32,
  pub readonly grader: Grader,
  pub readonly decisions: List<Decision> = [],
  pub readonly complaints: List<Complaint> = [],

  // What a new submission would have waited, at each minute so far, up to closing time.
  pub readonly waits: List<Int> = [full_run_seconds],
  people: List<Person> = [],

  // Who meant to submit at each time. They may have changed their minds since.
  agenda: Map<Int, List<Student>> = Map(),
}
  // No decision, and nothing that the class does, loses a submission or changes its time.
  claim every method { keeps_folders(old @grader.folders, @grader.folders) }
  // Each wait on record is for a minute that has come, and at which a student could submit.
  claim (@waits.size - 1) * minute <= min(@grader.now, 16_200)

pub fn Night.new(seed: u32) -> Night {
  fault = possible_faults[Int(seed) % possible_faults.size]
  var night = Night { seed, grader: Grader(Suite(with_bugs([fault]))) }
  for student in 0..class_size {
    night.people.push(Person(random.stream(seed, student)))
    night.add_to_agenda(student)
  }

  night
}

// The night as it was at `until`. Decisions that came later are forgotten.
pub fn Night.replay(seed: u32, decisions: [Decision], until: Int) -> Night {
  var night = Night(seed)
  for decision in decisions {
    if decision.at > until { break }
    night.run_until(decision.at)
    _ = night.decide(decision.choice)
  }

  night.run_until(until)
  night
}

// The whole of the night, with nobody on duty.
pub fn Night.unattended(seed: u32) -> Night { Night.replay(seed, [], Int.max_value()) }

pub fn Night.now(self) -> Int { @grader.now }

pub fn Night.peak_wait(self) -> Int { @waits.max() else 0 }

// The complaints about a test's current version, of which a student makes at most one.
pub fn Night.disputes(self, test: Test) -> List<Complaint> {
  @complaints.filter(it => it.test == test and it.version == @grader.suite.current(test))
}

// A night that's over goes on again if a test is replaced.
pub fn Night.is_over(self) -> Bool { @now() > closing and @grader.is_idle() }

pub fn Night.run_until(edit self, until: Int) {
  while @now() < until and not @is_over() {
    for job in @grader.tick() { @deliver(job.student, job.index) }
    if @agenda.swap_remove(@now()) is some(students) {
      for student in students { @submit(student) }
    }

    if @now() % minute == 0 and @now() <= closing { @waits.push(Plan.of(@grader).newcomer_wait) }
  }
}

// Returns false if the grader refused the choice, or it made no difference.
pub fn Night.decide(edit self, choice: Choice) -> Bool {
  var policy = copy @grader.policy
  is_done = match choice {
    :skip(student, index) => @grader.skip(student, index)
    :replace(test, expected) => @grader.replace_test(test, expected)
    :give_credit(test, coverage) => @grader.give_credit(test, coverage)
    :take_turns(is_fair) => @change_policy(Policy { ..policy, is_fair })
    :skip_superseded(skips_superseded) => @change_policy(Policy { ..policy, skips_superseded })
    :reuse_results(reuses_results) => @change_policy(Policy { ..policy, reuses_results })
    :share_with_reruns(rerun_share) => @change_policy(Policy { ..policy, rerun_share })
    :limit(students, is_limited) => {
      for student in students { policy.is_limited[student] = is_limited }
      @change_policy(policy)
    }
  }

  if is_done { @note(choice) }
  is_done
}

// A slider that's dragged makes several choices in one second, and only the last has any effect.
// If it ends where it began, none has.
fn Night.note(edit self, choice: Choice) {
  if choice is :share_with_reruns(share) and @decisions.last() is some(last) and last.at == @now() {
    if last.choice is :share_with_reruns(_) { @decisions.pop() }
    if share == share_after(@decisions) { return }
  }

  @decisions.push(Decision { at: @now(), choice })
}

fn share_after(decisions: [Decision]) -> RerunShare {
  for decision in reverse decisions {
    if decision.choice is :share_with_reruns(share) { return share }
  }

  Policy {}.rerun_share
}

fn Night.change_policy(edit self, take policy: Policy) -> Bool {
  if policy == @grader.policy { return false }
  @grader.set_policy(policy)
  true
}

fn Night.submit(edit self, student: Student) {
  now = @now()
  if @people[student].next_submission != now { return }
  program = @people[student].submit(now, @grader.policy.is_limited[student])
  @grader.submit(student, program) catch _ { panic("nobody plans to submit after closing time") }
  index = @grader.folders[student].attempts.size - 1
  if @grader.folders[student].attempts[index].is_reused() { @deliver(student, index) }
  @add_to_agenda(student)
}

fn Night.deliver(edit self, student: Student, index: Size) {
  attempt = @grader.folders[student].attempts[index]
  report = copy attempt.reports().last() else panic("the grader has just reported it")
  for test in @people[student].hear(report, attempt.program, @grader.suite) {
    (version, answer) = (@grader.suite.current(test), attempt.program.answer(test))
    if @disputes(test).any(complaint => complaint.student == student) { continue }
    @complaints.push(Complaint { student, at: report.at, test, version, answer })
  }

  @add_to_agenda(student)
}

fn Night.add_to_agenda(edit self, student: Student) {
  at = @people[student].next_submission else return
  @agenda.get_or_insert(at, []).push(student)
}

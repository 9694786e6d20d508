// How one made-up student behaves.
import random { Rng }
import ../rules/assignment { Program, Test }
import ../rules/attempt { Report }
import ../rules/deadline { closing, hour, midnight, minute }
import ../rules/suite { Suite }
import ./programs { first_draft, right_answer }

pub type Habit =
  | patient   // Waits for a result before trying again.
  | anxious   // Sends another attempt if a result is slow to come.
  | flooding  // Submits after every small edit.

pub type Person {
  pub readonly program: Program,
  pub readonly next_submission: Int?,
  habit: Habit,
  skill: F64,
  rng: Rng,
}

pub fn Person.new(take rng: Rng) -> Person {
  roll = rng.float()
  habit: Habit = if roll < 0.06 { :flooding } else if roll < 0.5 { :anxious } else { :patient }
  skill = if habit == :flooding { 0.06 } else { 0.25 + 0.55 * rng.float() }

  // The square root makes a start steadily likelier as the evening goes on.
  latest = if habit == :flooding { midnight - hour } else { midnight + 2 * minute }
  start = (rng.float().sqrt() * F64(latest)).to_int_clamped(1, latest)
  program = first_draft(edit rng, skill)
  Person { program, next_submission: start, habit, skill, rng }
}

// Hands in the program, and decides whether to go on tinkering without waiting for its result.
pub fn Person.submit(edit self, now: Int, is_limited: Bool) -> Program {
  handed_in = copy @program
  @next_submission = none
  pause = match @habit {
    :patient => return handed_in
    :flooding if not is_limited => @pause(2 * minute, now)
    :flooding | :anxious => @pause(11 * minute, now)
  }

  if now + pause <= midnight + minute {
    @next_submission = now + pause
    @try_to_fix(Test.all[@rng.below(Test.all.size)])
  }

  handed_in
}

// Revises the program in the light of a report on `graded`. Returns the tests that the student
// disputes, because they're sure of their own answer.
pub fn Person.hear(edit self, report: Report, graded: Program, suite: Suite) -> List<Test> {
  var disputed = List<Test>()
  failed = Test.all.filter(test => not report.passed[Int(test)])
  for test in failed {
    if graded.answer(test) != right_answer(test) {
      @try_to_fix(test)
    } else if @rng.chance(0.4) {
      // They trust the grader over themselves, and break working code to please it.
      @program.answers[Int(test)] = suite.current(test).expected
    } else {
      disputed.push(test)
    }
  }

  if failed.is_empty() and @program == graded {
    @next_submission = none
  } else if @next_submission is none {
    @next_submission = @plan_revision(report.at, failed.size)
  }

  disputed
}

fn Person.try_to_fix(edit self, test: Test) {
  if @rng.chance(@skill) { @program.answers[Int(test)] = right_answer(test) }
}

// After midnight, only a bad grade is worth the penalty.
fn Person.plan_revision(edit self, now: Int, failures: Int) -> Int? {
  is_worth_it = if now <= midnight { failures >= 1 } else { failures >= 3 }
  if not is_worth_it or @rng.chance(0.15) { return none }
  at = now + @pause(6 * minute, now)
  if at <= closing { at } else { none }
}

// People hurry as midnight nears. Two hours before it, they take twice as long.
fn Person.pause(edit self, at_midnight: Int, now: Int) -> Int {
  usual = at_midnight + at_midnight * max(0, midnight - now) / (2 * hour)
  @rng.between(usual / 2, usual * 3 / 2)
}

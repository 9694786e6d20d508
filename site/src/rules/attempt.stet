// One submission, and the test results that are stored for it.
import ./assignment { Program, Test, test_count }
import ./deadline
import ./suite { Suite, Version }

pub const late_penalty = 20

// A result remembers which version of the test gave it.
pub data Outcome { version: Version, passed: Bool }

// What the student was told. It's never rewritten, so that it shows who was misled.
pub data Report { at: Int, passed: [Bool; test_count] }

pub type Stage = waiting | skipped(at: Int) | reported(Report)

pub type Attempt {
  pub readonly submitted_at: Int,
  pub readonly program: Program,
  pub readonly stage: Stage = :waiting,

  // The earlier attempt whose results this one took, in place of a run.
  pub readonly same_as: Size? = none,

  // What they were told after each regrade.
  pub readonly corrections: List<Report> = [],
  outcomes: [Outcome?; test_count] = [none; test_count],
}
  // A stored result is what the version that it names says about this program.
  claim every i in 0..test_count {
    if @outcomes[i] is some(outcome) {
      outcome.passed == (@program.answers[i] == outcome.version.expected)
    }
  }
  claim every correction in @corrections {
    @stage is :reported(first) and first.at <= correction.at
  }
  // An attempt that took another's results was reported in the second that it was sent.
  claim @same_as is none or (@stage is :reported(first) and first.at == @submitted_at)

pub fn Attempt.new(submitted_at: Int, program: Program) -> Attempt {
  Attempt { submitted_at, program }
}

// The code of `source`, which is attempt `index`, sent again and reported with its stored results.
pub fn Attempt.reusing(source: Attempt, index: Size, now: Int) -> Attempt {
  claim every test: Test { result.outcome(test) == source.outcome(test) }
  claim result.stage is :reported(report) and every test: Test {
    if source.outcome(test) is some(stored) {
      report.passed[Int(test)] == (source.program.answer(test) == stored.version.expected)
    }
  }

  var attempt = Attempt { submitted_at: now, program: source.program, outcomes: source.outcomes }
  attempt.report(now)
  attempt.same_as = index
  attempt
}

pub fn Attempt.is_reused(self) -> Bool { @same_as is not none }

pub fn Attempt.is_late(self) -> Bool {
  claim result == (@submitted_at > 14_400)

  deadline.is_late(@submitted_at)
}

pub fn Attempt.outcome(self, test: Test) -> Outcome? { @outcomes[Int(test)] }

pub fn Attempt.passed(self, test: Test) -> Bool {
  @outcomes[Int(test)] is some(outcome) and outcome.passed
}

pub fn Attempt.has_current(self, test: Test, suite: Suite) -> Bool {
  @outcomes[Int(test)] is some(outcome) and outcome.version == suite.current(test)
}

pub fn Attempt.has_obsolete(self, test: Test, suite: Suite) -> Bool {
  @outcomes[Int(test)] is some(outcome) and outcome.version != suite.current(test)
}

// The test that a machine should run next. A first run and a rerun both go on until this is none.
pub fn Attempt.next_test(self, suite: Suite) -> Test? {
  // A result that's still good is never run again, and no other is left out.
  claim if result is some(test) { not @has_current(test, suite) }
  claim (result is none) == every test: Test { @has_current(test, suite) }

  Test.all.first_where(test => not @has_current(test, suite))
}

// This is asked of every attempt each time that a machine comes free, so it's a bare loop.
pub fn Attempt.is_current(self, suite: Suite) -> Bool {
  claim result == (@next_test(suite) is none)

  for i, version in suite.versions {
    if @outcomes[i] is not some(outcome) or outcome.version != version { return false }
  }

  true
}

// The machine time that it takes to bring every result up to date.
pub fn Attempt.seconds_needed(self, suite: Suite) -> Int {
  Test.all.sum(test => if @has_current(test, suite) { 0 } else { Int(test.seconds) })
}

// The points for the stored results, less any penalty. A credited test counts as passed.
pub fn Attempt.score(self, credited: [Test] = []) -> Int {
  // Credit can't take a score past full marks, or lift the penalty for being late.
  claim 0 <= result <= if @submitted_at > 14_400 { 80 } else { 100 }

  earned = Test.all.sum(test => {
    if @passed(test) or credited.has(test) { Int(test.points) } else { 0 }
  })

  if @is_late() { max(0, earned - late_penalty) } else { earned }
}

// Stores the result that this version of a test gives.
pub fn Attempt.record(edit self, test: Test, version: Version) {
  claim @outcome(test)?.version == version
  claim every other: Test {
    other == test or @outcome(other) == (old self).outcome(other)
  }

  @outcomes[Int(test)] = Outcome { version, passed: @program.answer(test) == version.expected }
}

// Notes that the student is told the results as they stand.
pub fn Attempt.report(edit self, now: Int) {
  require if @stage is :reported(first) { first.at <= now } else { @stage is :waiting }
  claim @reports().size == (old self).reports().size + 1
  claim every earlier in (old self).told() { @told().has(earlier) }
  claim every told in @told() { told.at == now or (old self).told().has(told) }
  claim @reports().last() is some(told)
    and told.at == now
    and every test: Test { told.passed[Int(test)] == @passed(test) }

  var passed = [false; test_count]
  for test in Test.all { passed[Int(test)] = @passed(test) }
  report = Report { at: now, passed }
  if @stage is :waiting { @stage = :reported(report) } else { @corrections.push(report) }
}

// All that the student has been told of this attempt, oldest first.
pub fn Attempt.reports(self) -> List<Report> {
  claim result == @told()

  if @stage is :reported(first) { [first] + @corrections } else { [] }
}

// The same, for claims, which can't take it for granted that a list can be built.
pub spec fn Attempt.told(self) -> [Report] {
  if @stage is :reported(first) { [first] + @corrections } else { [] }
}

// This is asked of every attempt for every grade, so it builds no list.
pub fn Attempt.has_report(self, matches: fn(Report) -> Bool) -> Bool {
  @stage is :reported(first) and (matches(first) or @corrections.any(matches))
}

pub fn Attempt.skip(edit self, now: Int) {
  require @stage is :waiting

  @stage = :skipped(now)
}

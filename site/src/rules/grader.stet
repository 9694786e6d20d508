// The automatic grader. It takes submissions, and runs the queue on its machines a test at a time.
import ./assignment { Program, Student, Test, class_size, everyone }
import ./attempt { Attempt }
import ./credit { Coverage, Credits }
import ./deadline { closing }
import ./folder { Folder, is_one_wait, keeps_reports, keeps_submissions }
import ./grade { Grade, final_grade_stays, grade, has_settled_credit, is_settled }
import ./grade_change { Cause, GradeChange }
import ./queue { Job, Kind, Policy, Turn, all_jobs, came_during_wait, machine_count, work_needed }
import ./suite { Suite, Version }

// A job that a machine took at `started_at`, and the test that it's running until `ends_at`.
pub data Run { job: Job, started_at: Int, test: Test, version: Version, ends_at: Int }

// A submission came after closing time.
pub data Closed {}

pub type Grader {
  pub readonly now: Int = 0,
  pub readonly suite: Suite,
  pub readonly folders: List<Folder>,
  pub readonly machines: [Run?; machine_count] = [none; machine_count],
  pub readonly policy: Policy = Policy {},
  pub readonly credits: Credits = Credits {},
  pub readonly turns: [Turn; class_size] = [Turn {}; class_size],
  pub readonly changes: List<GradeChange> = [],
  pub readonly turn_count: Int = 0,
}
  claim @folders.size == class_size
  // Whatever the grader does, each submission stays in its student's folder, with its time and its
  // program. Only a submission adds to a folder, and only a tick moves the clock that stamps it.
  claim every method { keeps_folders(old @folders, @folders) }
  claim every method except [submit] {
    every student in 0..class_size {
      @folders[student].attempts.size == (old @folders)[student].attempts.size
    }
  }
  claim every method except [tick] { @now == old @now }
  // A student is held just when they're limited, and had a turn less than 15 minutes ago.
  claim @turn_count >= 0
  claim every student: Student {
    is_true_to_limit(@turns[student], @policy.is_limited[student], @now)
  }
  // The tests in force only change when one is replaced.
  claim every method except [replace_test] { @suite == old @suite }
  // Who gets credit only changes when the assistant chooses.
  claim every method except [give_credit] { @credits == old @credits }
  // Nothing but a replacement or a choice of credit reopens a final grade, or moves it.
  claim every method except [replace_test, give_credit] {
    every student: Student {
      (old self).grade(student).status != :final or @grade(student) == (old self).grade(student)
    }
  }
  // A version that has been replaced gives no more results, so it can't move a grade.
  claim every method {
    every student in 0..class_size {
      gains_only_current((old @folders)[student].attempts, @folders[student].attempts, @suite)
    }
  }
  // Neither a report nor a change of grade is ever taken off the record, or rewritten.
  claim every method {
    every student in 0..class_size {
      keeps_reports((old @folders)[student].attempts, @folders[student].attempts)
    }
  }
  claim every method {
    old @changes.size <= @changes.size and @changes[..old @changes.size] == old @changes
  }

spec fn is_true_to_limit(turn: Turn, is_limited: Bool, now: Int) -> Bool {
  if is_limited and turn.number > 0 {
    turn.has_hold or now >= turn.at + 900
  } else {
    not turn.has_hold
  }
}

pub spec fn keeps_folders(before: [Folder], after: [Folder]) -> Bool {
  before.size == after.size and every student in 0..before.size {
    keeps_submissions(before[student].attempts, after[student].attempts)
  }
}

// Whether each stored result is as it was, or else comes from the version that's in force.
spec fn gains_only_current(before: [Attempt], after: [Attempt], suite: Suite) -> Bool {
  before.size <= after.size and every i in 0..after.size {
    every test: Test {
      after[i].outcome(test) == before.get(i)?.outcome(test)
        or after[i].outcome(test)?.version == suite.current(test)
    }
  }
}

pub fn Grader.new(take suite: Suite) -> Grader {
  Grader { suite, folders: List.filled(class_size, Folder()) }
}

pub fn Grader.grade(self, student: Student) -> Grade {
  // Every grade on the page comes from here. None is final early, or by another student's results.
  spec all = @folders[student].attempts
  claim (result.status == :final)
    == (@now > 16_200
      and all.size > 0
      and is_settled(all, @suite)
      and has_settled_credit(all, @suite, @credits))
  claim (result.status == :awaiting_audit)
    == (all.size > 0 and is_settled(all, @suite) and not has_settled_credit(all, @suite, @credits))

  grade(@folders[student], @suite, @credits, @now)
}

// A limited student is held for 15 minutes from their last turn, if they've had one.
spec fn Grader.is_held(self, student: Student) -> Bool {
  @policy.is_limited[student] and @turns[student].number > 0 and @now < @turns[student].at + 900
}

// The jobs that no machine has started.
pub fn Grader.queue(self) -> List<Job> {
  claim every student in 0..class_size {
    every index in 0..@folders[student].attempts.size {
      if work_needed(@folders[student], index, @suite) is some(kind)
          and not @is_running(student, index) {
        any job in result {
          job.student == student and job.index == index and job.kind == kind
        }
      }
    }
  }

  claim every job in result {
    work_needed(@folders[job.student], job.index, @suite) == job.kind
      and not @is_running(job.student, job.index)
  }

  var jobs = all_jobs(@folders, @suite)
  jobs.retain(job => not @is_running(job.student, job.index))
  jobs
}

// With fair turns, a free machine never takes a second turn for someone ahead of a student who
// isn't held. That student's wait began with attempt `first`, even if it has been skipped, and
// all the others before attempt `index` were skipped or reused.
pub proof fn nobody_is_passed_twice(
  grader: Grader,
  student: Student,
  first: Size,
  index: Size,
  regrading: Int,
) {
  spec attempts = grader.folders[student].attempts

  require grader.policy.is_fair and not grader.is_held(student)
  require first <= index < attempts.size
  require every i in first..index { attempts[i].stage is :skipped(_) }
    or is_one_wait(attempts, first, index)
  require attempts[index].stage is :waiting and not grader.is_running(student, index)

  spec turns = grader.turns
  spec since = attempts[first].submitted_at
  claim if grader.queue() returns jobs {
    grader.policy.choose(jobs, turns, grader.now, regrading) is some(at)
      and if jobs[at].kind == :first_run {
        not came_during_wait(turns[jobs[at].student], since, turns[student])
      }
  }
}

pub fn Grader.run_of(self, student: Student, index: Size) -> Run? {
  for machine in @machines {
    if machine is some(run) and run.job.student == student and run.job.index == index { return run }
  }

  none
}

pub fn Grader.is_running(self, student: Student, index: Size) -> Bool {
  claim result == any machine in @machines {
    machine is some(run) and run.job.student == student and run.job.index == index
  }

  @run_of(student, index) is not none
}

// A machine is never left free while there's work, so this means that all of it is done.
pub fn Grader.is_idle(self) -> Bool { @machines.all(it => it is none) }

// Whether an attempt has been reported, gives the same eight answers, and has no obsolete result.
spec fn is_match(attempt: Attempt, program: Program, suite: Suite) -> Bool {
  attempt.stage is :reported(_) and every test: Test {
    attempt.program.answer(test) == program.answer(test)
      and attempt.outcome(test)?.version == suite.current(test)
  }
}

// Whatever the queue or the policy, a submission is taken until closing time, and is stamped with
// the present time.
pub fn Grader.submit(edit self, student: Student, program: Program) {
  claim fails == (old @now > closing)
  claim if fails { identical(self, old self) }
  claim if succeeds {
    @folders[student].attempts.size == old @folders[student].attempts.size + 1
  }

  claim if succeeds { @folders[student].attempts.last()?.submitted_at == old @now }
  claim if succeeds { @folders[student].attempts.last()?.program == program }
  claim every other in 0..class_size {
    other == student or @folders[other].attempts.size == (old @folders)[other].attempts.size
  }

  // It's reused just when the switch is on and there's a match, and then it names the newest.
  spec earlier = (old @folders)[student].attempts
  claim if succeeds and @folders[student].attempts.last() is some(attempt) {
    match attempt.same_as {
      some(index) => @policy.reuses_results
        and index < earlier.size
        and is_match(earlier[index], program, @suite)
        and every later in index + 1..earlier.size { not is_match(earlier[later], program, @suite) }
      none => attempt.stage is :waiting
        and every test: Test { attempt.outcome(test) is none }
        and (not @policy.reuses_results
          or every other in earlier { not is_match(other, program, @suite) })
    }
  }

  // A student whose attempt is reused is told at once just what a fresh run would tell them.
  claim if succeeds and @folders[student].attempts.last() is some(attempt) and attempt.is_reused() {
    attempt.stage is :reported(report)
      and report.at == @now
      and attempt.is_current(@suite)
      and every test: Test {
        report.passed[Int(test)] == (program.answer(test) == @suite.current(test).expected)
      }
  }

  // It takes no machine, isn't a turn, changes no hold, and adds no row to the changed grades.
  claim if succeeds and @folders[student].attempts.last() is some(attempt) and attempt.is_reused() {
    identical(self, Grader { ..old self, folders: @folders })
  }

  if @now > closing { fail Closed {} }
  source = if @policy.reuses_results {
    @folders[student].newest_match(program, @suite)
  } else {
    none
  }

  match source {
    some(index) => @folders[student].reuse(@now, index)
    none => @folders[student].submit(@now, program)
  }

  if @policy.skips_superseded { @skip_superseded(student) }
  if source is none { @fill_machines() }
}

// An attempt that's on a machine is left to finish.
pub fn Grader.skip(edit self, student: Student, index: Size) -> Bool {
  claim if old @is_running(student, index) { identical(self, old self) }

  is_skipped = not @is_running(student, index) and @folders[student].skip(index, @now)
  proof final_grade_stays((old @folders)[student], @folders[student], @suite, @credits, @now)
  is_skipped
}

fn Grader.skip_superseded(edit self, student: Student) {
  claim @folders[student].attempts.last() == (old @folders)[student].attempts.last()

  for index in 0..@folders[student].attempts.size { _ = @skip(student, index) }
}

pub fn Grader.set_policy(edit self, take policy: Policy) {
  // A limit never moves back a student whom it doesn't hold, or gives a turn to anyone.
  claim every student: Student { keeps_turn((old @turns)[student], @turns[student], @now) }

  @policy = policy
  for student in 0..class_size { @turns[student].set_limit(@policy.is_limited[student], @now) }
  if not @policy.skips_superseded { return }
  for student in 0..class_size { @skip_superseded(student) }
}

spec fn keeps_turn(before: Turn, after: Turn, now: Int) -> Bool {
  after.at == before.at
    and after.number == before.number
    and (before.has_hold or not after.has_hold or now < after.at + 900)
}

pub fn Grader.replace_test(edit self, test: Test, expected: Int) -> Bool {
  // The other tests and all the stored results stay as they were, so no other result is obsolete.
  claim @suite.current(test).expected == expected
  claim every other: Test {
    other == test or @suite.current(other) == (old @suite).current(other)
  }

  claim identical(@folders, old @folders)

  if not @suite.replace(test, expected) { return false }
  @fill_machines()
  true
}

// Returns false, and does nothing, if the test was never replaced or that's the choice already.
pub fn Grader.give_credit(edit self, test: Test, coverage: Coverage) -> Bool {
  claim result == (@suite.current(test).number > 1 and coverage != (old @credits).of(test))
  claim if result { @credits.of(test) == coverage } else { identical(self, old self) }
  claim every other: Test {
    other == test or @credits.of(other) == (old @credits).of(other)
  }

  // No result, report, time of submission, turn or job is touched.
  claim identical(self, Grader { ..old self, credits: @credits, changes: @changes })

  // Each grade that moves gets a row, with its points before and after, and no other does.
  claim every row in @changes[old @changes.size..] {
    row.cause == :choice
      and row.test == test
      and row.at == @now
      and row.before != row.after
      and (old self).grade(row.student).points == row.before
      and @grade(row.student).points == row.after
  }

  claim every student: Student {
    if (old self).grade(student).points is some(before)
        and @grade(student).points is some(after)
        and before != after {
      any row in @changes[old @changes.size..] { row.student == student }
    }
  }

  if not @suite.was_replaced(test) or @credits.of(test) == coverage { return false }
  earlier = everyone.map(student => @grade(student).points)
  @credits.coverages[Int(test)] = coverage
  moves = everyone.filter_map(student => @change_since(earlier[student], student, test, :choice))
  prove every student: Student { everyone[student] == student }
  prove every student: Student {
    if @change_since(earlier[student], student, test, :choice) is some(row) { moves.has(row) }
  }

  @changes.extend(moves)
  true
}

// Lets a second pass, and returns the jobs whose results were sent to a student in it.
pub fn Grader.tick(edit self) -> List<Job> {
  claim @now == old @now + 1

  @now += 1
  var finished = List<Job>()
  for machine in 0..machine_count {
    invariant every student in 0..class_size {
      keeps_reports((old @folders)[student].attempts, @folders[student].attempts)
    }

    run = copy @machines[machine] else continue
    if run.ends_at > @now { continue }
    @store_result(run)
    @machines[machine] = @next_run(run.job, run.started_at)
    if @machines[machine] is none {
      if run.job.kind != :audit { @send_report(run.job) }
      finished.push(run.job)
    }
  }

  if not finished.is_empty() { @fill_machines() }
  finished.filter(job => job.kind != :audit)
}

fn Grader.send_report(edit self, job: Job) {
  @folders[job.student].report(job.index, @now)
  proof final_grade_stays(
    (old @folders)[job.student],
    @folders[job.student],
    @suite,
    @credits,
    @now,
  )
}

// The result is thrown away if its test was replaced while it ran.
fn Grader.store_result(edit self, run: Run) {
  claim if run.version == @suite.current(run.test) {
    @folders[run.job.student].attempts[run.job.index].has_current(run.test, @suite)
  }

  // A result adds one row if it moves a grade, and otherwise none.
  claim match ((old self).grade(run.job.student).points, @grade(run.job.student).points) {
    (some(before), some(after)) if before != after => @changes
      == old @changes + [
        GradeChange {
          student: run.job.student,
          test: run.test,
          cause: if run.job.kind == :audit { :audit } else { :regrade },
          at: @now,
          before,
          after,
        },
      ]
    else => @changes == old @changes
  }

  if run.version != @suite.current(run.test) { return }
  student = run.job.student
  earlier = @grade(student).points
  @folders[student].record(run.job.index, run.test, run.version)
  proof final_grade_stays((old @folders)[student], @folders[student], @suite, @credits, @now)
  cause: Cause = if run.job.kind == :audit { :audit } else { :regrade }
  if @change_since(earlier, student, run.test, cause) is some(change) { @changes.push(change) }
}

// The row for a grade that had `earlier` points, if it has moved.
fn Grader.change_since(
  self,
  earlier: Int?,
  student: Student,
  test: Test,
  cause: Cause,
) -> GradeChange? {
  before = try earlier
  after = try @grade(student).points
  if before == after { return none }
  GradeChange { student, test, cause, at: @now, before, after }
}

// A job keeps its machine until every result is current, so a test that's replaced in the middle
// of a run is run again before the student hears anything.
fn Grader.next_run(self, job: Job, started_at: Int) -> Run? {
  // A machine is only given the current version of a test, and never to repeat a current result.
  spec attempt = @folders[job.student].attempts[job.index]
  claim (result is none) == attempt.is_current(@suite)
  claim if result is some(run) {
    run.job == job
      and run.version == @suite.current(run.test)
      and attempt.outcome(run.test)?.version != run.version
  }

  test = try @folders[job.student].attempts[job.index].next_test(@suite)
  Run { job, started_at, test, version: @suite.current(test), ends_at: @now + test.seconds }
}

spec fn machines_on(kind: Kind, machines: [Run?]) -> Int {
  machines.count(it => it?.job.kind == kind)
}

// Whether an attempt has a test to run, as this kind of work, and no machine has it.
spec fn Grader.is_in_line(self, student: Student, index: Size, kind: Kind) -> Bool {
  work_needed(@folders[student], index, @suite) == kind
    and not @folders[student].attempts[index].is_current(@suite)
    and every machine in @machines {
      machine is not some(run) or run.job.student != student or run.job.index != index
    }
}

// Whether no work of this kind is in line, apart from the first runs of students who are held.
spec fn Grader.has_none_in_line(self, kind: Kind) -> Bool {
  every student in 0..class_size {
    every index in 0..@folders[student].attempts.size {
      if @is_in_line(student, index, kind) { kind == :first_run and @is_held(student) }
    }
  }
}

spec fn has_started_held_work(
  before: [Run?; machine_count],
  after: [Run?; machine_count],
  turns: [Turn; class_size],
  now: Int,
) -> Bool {
  any machine in 0..machine_count {
    before[machine] is none
      and after[machine] is some(run)
      and run.job.kind == :first_run
      and turns[run.job.student].is_holding(now)
  }
}

// This is the one place where a job is started.
fn Grader.fill_machines(edit self) {
  spec share = old @policy.rerun_share
  spec earlier = old @machines

  // Regrades go beyond their share only if that keeps no new work waiting.
  claim if machines_on(:regrade, @machines) > max(share, machines_on(:regrade, earlier)) {
    @has_none_in_line(:first_run)
  }

  // New work leaves them short of their share only if there are no more to start.
  claim if machines_on(:first_run, @machines) > machines_on(:first_run, earlier) {
    machines_on(:regrade, @machines) >= share or @has_none_in_line(:regrade)
  }

  // An audit is never started ahead of either.
  claim if machines_on(:audit, @machines) > machines_on(:audit, earlier) {
    @has_none_in_line(:first_run) and @has_none_in_line(:regrade)
  }

  // Nor is the new attempt of a student who was held.
  claim if has_started_held_work(earlier, @machines, old @turns, @now) {
    @has_none_in_line(:first_run) and @has_none_in_line(:regrade)
  }

  if @machines.all(it => it is not none) { return }
  var jobs = @queue()
  for machine in 0..machine_count {
    invariant every student in 0..class_size {
      every index in 0..@folders[student].attempts.size {
        every kind: Kind {
          if @is_in_line(student, index, kind) {
            any job in jobs {
              job.student == student and job.index == index and job.kind == kind
            }
          }
        }
      }
    }

    invariant if machines_on(:regrade, @machines) > max(share, machines_on(:regrade, earlier)) {
      every job in jobs { job.kind != :first_run or @is_held(job.student) }
    }

    invariant if machines_on(:first_run, @machines) > machines_on(:first_run, earlier) {
      machines_on(:regrade, @machines) >= share or every job in jobs { job.kind != :regrade }
    }

    invariant if machines_on(:audit, @machines) > machines_on(:audit, earlier) {
      every job in jobs { job.kind == :audit }
    }

    invariant every student: Student {
      if (old @turns)[student].is_holding(@now) { @turns[student].is_holding(@now) }
    }

    invariant if has_started_held_work(earlier, @machines, old @turns, @now) {
      every job in jobs {
        job.kind == :audit or (job.kind == :first_run and @is_held(job.student))
      }
    }

    if @machines[machine] is not none { continue }
    regrading = @machines.count(it => it?.job.kind == :regrade)
    job = jobs.remove(@policy.choose(jobs, @turns, @now, regrading) else return)
    @machines[machine] = @next_run(job, @now)
    if job.kind == :first_run {
      @turn_count += 1
      @turns[job.student] = @policy.turn_for(job.student, @now, @turn_count)
    }
  }
}

// Running the jobs that have been started, a test at a time, and storing what comes of them.
part of grader

// A job that a machine took at `started_at`, and the test that it's running until `ends_at`.
pub data Run { job: Job, started_at: Int, test: Test, version: Version, ends_at: Int }

pub fn Grader.run_of(self, student: Student, index: Size) -> Run? {
  for machine in @machines {
    if machine is some(run) and run.job.student == student and run.job.index == index { return run }
  }

  none
}

pub fn Grader.is_running(self, student: Student, index: Size) -> Bool {
  claim result == any machine in @machines {
    machine is some(run) and run.job.student == student and run.job.index == index
  }

  @run_of(student, index) is not none
}

// A machine is never left free while there's work, so this means that all of it is done.
pub fn Grader.is_idle(self) -> Bool { @machines.all(it => it is none) }

// Lets a second pass, and returns the jobs whose results were sent to a student in it.
pub fn Grader.tick(edit self) -> List<Job> {
  claim @now == old @now + 1

  @now += 1
  var finished = List<Job>()
  for machine in 0..machine_count {
    invariant every student in 0..class_size {
      keeps_reports((old @folders)[student].attempts, @folders[student].attempts)
    }

    run = copy @machines[machine] else continue
    if run.ends_at > @now { continue }
    @store_result(run)
    @machines[machine] = @next_run(run.job, run.started_at)
    if @machines[machine] is none {
      if run.job.kind != :audit { @send_report(run.job) }
      finished.push(run.job)
    }
  }

  if not finished.is_empty() { @fill_machines() }
  finished.filter(job => job.kind != :audit)
}

// The result is thrown away if its test was replaced while it ran.
fn Grader.store_result(edit self, run: Run) {
  claim if run.version == @suite.current(run.test) {
    @folders[run.job.student].attempts[run.job.index].has_current(run.test, @suite)
  }

  // A result adds one row if it moves a grade, and otherwise none.
  claim match ((old self).grade(run.job.student).points, @grade(run.job.student).points) {
    (some(before), some(after)) if before != after => @changes
      == old @changes + [
        GradeChange {
          student: run.job.student,
          test: run.test,
          cause: if run.job.kind == :audit { :audit } else { :regrade },
          at: @now,
          before,
          after,
        },
      ]
    else => @changes == old @changes
  }

  if run.version != @suite.current(run.test) { return }
  student = run.job.student
  earlier = @grade(student).points
  @folders[student].record(run.job.index, run.test, run.version)
  proof final_grade_stays((old @folders)[student], @folders[student], @suite, @credits, @now)
  cause: Cause = if run.job.kind == :audit { :audit } else { :regrade }
  if @change_since(earlier, student, run.test, cause) is some(change) { @changes.push(change) }
}

// A job keeps its machine until every result is current, so a test that's replaced in the middle
// of a run is run again before the student hears anything.
fn Grader.next_run(self, job: Job, started_at: Int) -> Run? {
  // A machine is only given the current version of a test, and never to repeat a current result.
  spec attempt = @folders[job.student].attempts[job.index]
  claim (result is none) == attempt.is_current(@suite)
  claim if result is some(run) {
    run.job == job
      and run.version == @suite.current(run.test)
      and attempt.outcome(run.test)?.version != run.version
  }

  test = try @folders[job.student].attempts[job.index].next_test(@suite)
  Run { job, started_at, test, version: @suite.current(test), ends_at: @now + test.seconds }
}

fn Grader.send_report(edit self, job: Job) {
  @folders[job.student].report(job.index, @now)
  proof final_grade_stays(
    (old @folders)[job.student],
    @folders[job.student],
    @suite,
    @credits,
    @now,
  )
}

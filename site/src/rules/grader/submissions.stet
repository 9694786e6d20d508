// Taking a student's submissions, and skipping those that are superseded.
part of grader

// A submission came after closing time.
pub data Closed {}

// Whatever the queue or the policy, a submission is taken until closing time, and is stamped with
// the present time.
pub fn Grader.submit(edit self, student: Student, program: Program) {
  claim fails == (old @now > 16_200)
  claim if fails { identical(self, old self) }
  claim if succeeds {
    @folders[student].attempts.size == old @folders[student].attempts.size + 1
  }

  claim if succeeds { @folders[student].attempts.last()?.submitted_at == old @now }
  claim if succeeds { @folders[student].attempts.last()?.program == program }
  claim every other in 0..class_size {
    other == student or @folders[other].attempts.size == (old @folders)[other].attempts.size
  }

  // It's reused just when the switch is on and there's a match, and then it names the newest.
  spec earlier = (old @folders)[student].attempts
  claim if succeeds and @folders[student].attempts.last() is some(attempt) {
    match attempt.same_as {
      some(index) => @policy.reuses_results
        and index < earlier.size
        and is_match(earlier[index], program, @suite)
        and every later in index + 1..earlier.size { not is_match(earlier[later], program, @suite) }
      none => attempt.stage is :waiting
        and every test: Test { attempt.outcome(test) is none }
        and (not @policy.reuses_results
          or every other in earlier { not is_match(other, program, @suite) })
    }
  }

  // A student whose attempt is reused is told at once just what a fresh run would tell them.
  claim if succeeds and @folders[student].attempts.last() is some(attempt) and attempt.is_reused() {
    attempt.stage is :reported(report)
      and report.at == @now
      and attempt.is_current(@suite)
      and every test: Test {
        report.passed[Int(test)] == (program.answer(test) == @suite.current(test).expected)
      }
  }

  // It takes no machine, isn't a turn, changes no hold, and adds no row to the changed grades.
  claim if succeeds and @folders[student].attempts.last() is some(attempt) and attempt.is_reused() {
    identical(self, Grader { ..old self, folders: @folders })
  }

  if @now > closing { fail Closed {} }
  source = if @policy.reuses_results {
    @folders[student].newest_match(program, @suite)
  } else {
    none
  }

  match source {
    some(index) => @folders[student].reuse(@now, index)
    none => @folders[student].submit(@now, program)
  }

  if @policy.skips_superseded { @skip_superseded(student) }
  if source is none { @fill_machines() }
}

// An attempt can be skipped if it's superseded, and still in the queue. One that's on a machine is
// left to finish.
pub fn Grader.can_skip(self, student: Student, index: Size) -> Bool {
  folder = @folders[student]
  folder.is_superseded(index)
    and folder.attempts[index].stage is :waiting
    and not @is_running(student, index)
}

pub fn Grader.skip(edit self, student: Student, index: Size) -> Bool {
  claim result == old @can_skip(student, index)
  claim if old @is_running(student, index) { identical(self, old self) }

  is_skipped = not @is_running(student, index) and @folders[student].skip(index, @now)
  proof final_grade_stays((old @folders)[student], @folders[student], @suite, @credits, @now)
  is_skipped
}

fn Grader.skip_superseded(edit self, student: Student) {
  claim @folders[student].attempts.last() == (old @folders)[student].attempts.last()

  for index in 0..@folders[student].attempts.size { _ = @skip(student, index) }
}

// Whether an attempt has been reported, gives the same eight answers, and has no obsolete result.
spec fn is_match(attempt: Attempt, program: Program, suite: Suite) -> Bool {
  attempt.stage is :reported(_) and every test: Test {
    attempt.program.answer(test) == program.answer(test)
      and attempt.outcome(test)?.version == suite.current(test)
  }
}

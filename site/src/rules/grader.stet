// The automatic grader. It takes submissions, and runs the queue on its machines a test at a time.
// This file has what it keeps, what's always true of that, and the grades. Its parts have what it
// does.
import ./assignment { Program, Student, Test, class_size, everyone }
import ./attempt { Attempt }
import ./credit { Coverage, Credits }
import ./deadline { closing }
import ./folder { Folder, gains_only_current, is_one_wait, keeps_reports, keeps_submissions }
import ./grade { Grade, final_grade_stays, grade, has_settled_credit, is_settled }
import ./grade_change { Cause, GradeChange }
import ./queue { Job, Kind, Policy, all_jobs, came_during_wait, machine_count, work_needed }
import ./suite { Suite, Version }
import ./turns { Turn, Turns }

part grader/submissions, grader/settings, grader/dispatch, grader/machines

pub type Grader {
  pub readonly now: Int = 0,
  pub readonly suite: Suite,
  pub readonly folders: List<Folder>,
  pub readonly machines: [Run?; machine_count] = [none; machine_count],
  pub readonly policy: Policy = Policy {},
  pub readonly credits: Credits = Credits {},
  pub readonly turns: Turns = Turns(),
  pub readonly changes: List<GradeChange> = [],
}
  claim @folders.size == class_size
  // Whatever the grader does, each submission stays in its student's folder, with its time and its
  // program. Only a submission adds to a folder, and only a tick moves the clock that stamps it.
  claim every method { keeps_folders(old @folders, @folders) }
  claim every method except [submit] {
    every student in 0..class_size {
      @folders[student].attempts.size == (old @folders)[student].attempts.size
    }
  }
  claim every method except [tick] { @now == old @now }
  // A student is held just when they're limited, and had a turn less than 15 minutes ago.
  claim every student: Student {
    is_true_to_limit(@turns.last[student], @policy.is_limited[student], @now)
  }
  // The tests in force only change when one is replaced.
  claim every method except [replace_test] { @suite == old @suite }
  // Who gets credit only changes when the assistant chooses.
  claim every method except [give_credit] { @credits == old @credits }
  // Nothing but a replacement or a choice of credit reopens a final grade, or moves it.
  claim every method except [replace_test, give_credit] {
    every student: Student {
      (old self).grade(student).status != :final or @grade(student) == (old self).grade(student)
    }
  }
  // A version that has been replaced gives no more results, so it can't move a grade.
  claim every method {
    every student in 0..class_size {
      gains_only_current((old @folders)[student].attempts, @folders[student].attempts, @suite)
    }
  }
  // Neither a report nor a change of grade is ever taken off the record, or rewritten.
  claim every method {
    every student in 0..class_size {
      keeps_reports((old @folders)[student].attempts, @folders[student].attempts)
    }
  }
  claim every method {
    old @changes.size <= @changes.size and @changes[..old @changes.size] == old @changes
  }

pub fn Grader.new(take suite: Suite) -> Grader {
  Grader { suite, folders: List.filled(class_size, Folder()) }
}

pub fn Grader.grade(self, student: Student) -> Grade {
  // Every grade on the page comes from here. None is final early, or by another student's results.
  spec all = @folders[student].attempts
  claim (result.status == :final)
    == (@now > 16_200
      and all.size > 0
      and is_settled(all, @suite)
      and has_settled_credit(all, @suite, @credits))
  claim (result.status == :awaiting_audit)
    == (all.size > 0 and is_settled(all, @suite) and not has_settled_credit(all, @suite, @credits))

  grade(@folders[student], @suite, @credits, @now)
}

// The row for a grade that had `earlier` points, if it has moved.
fn Grader.change_since(
  self,
  earlier: Int?,
  student: Student,
  test: Test,
  cause: Cause,
) -> GradeChange? {
  before = try earlier
  after = try @grade(student).points
  if before == after { return none }
  GradeChange { student, test, cause, at: @now, before, after }
}

pub spec fn keeps_folders(before: [Folder], after: [Folder]) -> Bool {
  before.size == after.size and every student in 0..before.size {
    keeps_submissions(before[student].attempts, after[student].attempts)
  }
}

spec fn is_true_to_limit(turn: Turn, is_limited: Bool, now: Int) -> Bool {
  if is_limited and turn.number > 0 {
    turn.has_hold or now >= turn.at + 900
  } else {
    not turn.has_hold
  }
}

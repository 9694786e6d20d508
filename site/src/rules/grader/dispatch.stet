// Which jobs are waiting, and giving them to free machines.
part of grader

// The jobs that no machine has started.
pub fn Grader.queue(self) -> List<Job> {
  claim every student in 0..class_size {
    every index in 0..@folders[student].attempts.size {
      if work_needed(@folders[student], index, @suite) is some(kind)
          and not @is_running(student, index) {
        any job in result {
          job.student == student and job.index == index and job.kind == kind
        }
      }
    }
  }

  claim every job in result {
    work_needed(@folders[job.student], job.index, @suite) == job.kind
      and not @is_running(job.student, job.index)
  }

  var jobs = all_jobs(@folders, @suite)
  jobs.retain(job => not @is_running(job.student, job.index))
  jobs
}

// This is the one place where a job is started.
fn Grader.fill_machines(edit self) {
  spec share = old @policy.rerun_share
  spec earlier = old @machines

  // Regrades go beyond their share only if that keeps no new work waiting.
  claim if machines_on(:regrade, @machines) > max(share, machines_on(:regrade, earlier)) {
    @has_none_in_line(:first_run)
  }

  // New work leaves them short of their share only if there are no more to start.
  claim if machines_on(:first_run, @machines) > machines_on(:first_run, earlier) {
    machines_on(:regrade, @machines) >= share or @has_none_in_line(:regrade)
  }

  // An audit is never started ahead of either.
  claim if machines_on(:audit, @machines) > machines_on(:audit, earlier) {
    @has_none_in_line(:first_run) and @has_none_in_line(:regrade)
  }

  // Nor is the new attempt of a student who was held.
  claim if has_started_held_work(earlier, @machines, old @turns.last, @now) {
    @has_none_in_line(:first_run) and @has_none_in_line(:regrade)
  }

  if @machines.all(it => it is not none) { return }
  var jobs = @queue()
  for machine in 0..machine_count {
    invariant every student in 0..class_size {
      every index in 0..@folders[student].attempts.size {
        every kind: Kind {
          if @is_in_line(student, index, kind) {
            any job in jobs {
              job.student == student and job.index == index and job.kind == kind
            }
          }
        }
      }
    }

    invariant if machines_on(:regrade, @machines) > max(share, machines_on(:regrade, earlier)) {
      every job in jobs { job.kind != :first_run or @is_held(job.student) }
    }

    invariant if machines_on(:first_run, @machines) > machines_on(:first_run, earlier) {
      machines_on(:regrade, @machines) >= share or every job in jobs { job.kind != :regrade }
    }

    invariant if machines_on(:audit, @machines) > machines_on(:audit, earlier) {
      every job in jobs { job.kind == :audit }
    }

    invariant every student: Student {
      if (old @turns).last[student].is_holding(@now) { @turns.last[student].is_holding(@now) }
    }

    invariant if has_started_held_work(earlier, @machines, old @turns.last, @now) {
      every job in jobs {
        job.kind == :audit or (job.kind == :first_run and @is_held(job.student))
      }
    }

    if @machines[machine] is not none { continue }
    regrading = @machines.count(it => it?.job.kind == :regrade)
    job = jobs.remove(@policy.choose(jobs, @turns.last, @now, regrading) else return)
    @machines[machine] = @next_run(job, @now)
    if job.kind == :first_run {
      @turns.record(job.student, @now, @policy.is_limited[job.student])
    }
  }
}

// With fair turns, a free machine never takes a second turn for someone ahead of a student who
// isn't held. That student's wait began with attempt `first`, even if it has been skipped, and
// all the others before attempt `index` were skipped or reused.
pub proof fn nobody_is_passed_twice(
  grader: Grader,
  student: Student,
  first: Size,
  index: Size,
  regrading: Int,
) {
  spec attempts = grader.folders[student].attempts

  require grader.policy.is_fair and not grader.is_held(student)
  require first <= index < attempts.size
  require every i in first..index { attempts[i].stage is :skipped(_) }
    or is_one_wait(attempts, first, index)
  require attempts[index].stage is :waiting and not grader.is_running(student, index)

  spec turns = grader.turns.last
  spec since = attempts[first].submitted_at
  claim if grader.queue() returns jobs {
    grader.policy.choose(jobs, turns, grader.now, regrading) is some(at)
      and if jobs[at].kind == :first_run {
        not came_during_wait(turns[jobs[at].student], since, turns[student])
      }
  }
}

// A limited student is held for 15 minutes from their last turn, if they've had one.
spec fn Grader.is_held(self, student: Student) -> Bool {
  @policy.is_limited[student]
    and @turns.last[student].number > 0
    and @now < @turns.last[student].at + 900
}

spec fn machines_on(kind: Kind, machines: [Run?]) -> Int {
  machines.count(it => it?.job.kind == kind)
}

// Whether an attempt has a test to run, as this kind of work, and no machine has it.
spec fn Grader.is_in_line(self, student: Student, index: Size, kind: Kind) -> Bool {
  work_needed(@folders[student], index, @suite) == kind
    and not @folders[student].attempts[index].is_current(@suite)
    and every machine in @machines {
      machine is not some(run) or run.job.student != student or run.job.index != index
    }
}

// Whether no work of this kind is in line, apart from the first runs of students who are held.
spec fn Grader.has_none_in_line(self, kind: Kind) -> Bool {
  every student in 0..class_size {
    every index in 0..@folders[student].attempts.size {
      if @is_in_line(student, index, kind) { kind == :first_run and @is_held(student) }
    }
  }
}

spec fn has_started_held_work(
  before: [Run?; machine_count],
  after: [Run?; machine_count],
  turns: [Turn; class_size],
  now: Int,
) -> Bool {
  any machine in 0..machine_count {
    before[machine] is none
      and after[machine] is some(run)
      and run.job.kind == :first_run
      and turns[run.job.student].is_holding(now)
  }
}

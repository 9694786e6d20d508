// All of one student's attempts, oldest first. Only this file can change them.
import ./assignment { Program, Test }
import ./attempt { Attempt }
import ./suite { Suite, Version }

pub type Folder { pub readonly attempts: List<Attempt> }
  claim every later in 0..@attempts.size {
    every earlier in 0..later {
      @attempts[earlier].submitted_at <= @attempts[later].submitted_at
    }
  }
  // Only a superseded attempt is ever skipped, and not before the next was sent.
  claim every i in 0..@attempts.size {
    if @attempts[i].stage is :skipped(at) {
      has_successor(@attempts, i) and @attempts[i + 1].submitted_at <= at
    }
  }
  // The last on-time attempt is never skipped, and nor is the last of all.
  claim every i in 0..@attempts.size {
    if decides_grade(@attempts, i) { @attempts[i].stage is not :skipped(_) }
  }
  // An attempt only ever takes results from the same student's identical code.
  claim every i in 0..@attempts.size {
    if @attempts[i].same_as is some(source) {
      source < i and @attempts[source].program == @attempts[i].program
    }
  }
  // Nothing that happens to an attempt removes it, or changes its time, its program, a report or
  // whether it was reused.
  claim every method { keeps_submissions(old @attempts, @attempts) }
  claim every method { keeps_reports(old @attempts, @attempts) }

// Whether this is the last on-time attempt, or the last of all.
pub spec fn decides_grade(attempts: [Attempt], index: Int) -> Bool {
  index == attempts.size - 1 or is_last_on_time(attempts, index)
}

pub spec fn is_last_on_time(attempts: [Attempt], index: Int) -> Bool {
  0 <= index < attempts.size
    and attempts[index].submitted_at <= 14_400
    and every later in index + 1..attempts.size { attempts[later].submitted_at > 14_400 }
}

pub spec fn keeps_submissions(before: [Attempt], after: [Attempt]) -> Bool {
  before.size <= after.size and every i in 0..before.size {
    after[i].submitted_at == before[i].submitted_at
      and after[i].program == before[i].program
      and after[i].same_as == before[i].same_as
  }
}

// Whether all that a student had been told is still on record.
pub spec fn keeps_reports(before: [Attempt], after: [Attempt]) -> Bool {
  before.size <= after.size and every i in 0..before.size {
    if before[i].stage is :reported(_) {
      after[i].stage == before[i].stage
        and before[i].corrections.size <= after[i].corrections.size
        and every n in 0..before[i].corrections.size {
          after[i].corrections[n] == before[i].corrections[n]
        }
    }
  }
}

// Whether each stored result is as it was, or else comes from the version that's in force.
pub spec fn gains_only_current(before: [Attempt], after: [Attempt], suite: Suite) -> Bool {
  before.size <= after.size and every i in 0..after.size {
    every test: Test {
      after[i].outcome(test) == before.get(i)?.outcome(test)
        or after[i].outcome(test)?.version == suite.current(test)
    }
  }
}

// Whether all that has happened is that results were brought up to date, attempts were skipped, and
// reports were sent after midnight.
pub spec fn only_catches_up(before: [Attempt], after: [Attempt], suite: Suite) -> Bool {
  before.size == after.size and keeps_submissions(before, after) and every i in 0..before.size {
    (before[i].stage is not :reported(_) or after[i].stage is :reported(_))
      and every test: Test {
        after[i].outcome(test) == before[i].outcome(test) or after[i].has_current(test, suite)
      }
      and every report in before[i].told() { after[i].told().has(report) }
      and every report in after[i].told() { report.at > 14_400 or before[i].told().has(report) }
  }
}

// Whether the student waited without a break or a turn from attempt `first` until they sent attempt
// `index`. Each in between was skipped or reused, and none of them found the student's wait over.
pub spec fn is_one_wait(attempts: [Attempt], first: Int, index: Int) -> Bool {
  every i in first..index { attempts[i].stage is :skipped(_) or attempts[i].is_reused() }
    and every later in first + 1..=index {
      any i in first..later {
        attempts[i].stage is :skipped(at) and attempts[later].submitted_at <= at
      }
    }
}

fn has_successor(attempts: [Attempt], index: Size) -> Bool {
  index + 1 < attempts.size and attempts[index + 1].is_late() == attempts[index].is_late()
}

pub fn Folder.new() -> Folder { Folder { attempts: [] } }

// An attempt is superseded by a newer one on the same side of midnight. So late work never takes
// the place of work that was on time.
pub fn Folder.is_superseded(self, index: Size) -> Bool {
  claim if index < @attempts.size { result == not decides_grade(@attempts, index) }

  has_successor(@attempts, index)
}

// The earliest attempt whose place in line this one has taken, or else its own index. A skipped
// attempt leaves its place to the next, however many are skipped in a row. A reused one never
// stands in line, so the place passes over it, but not to an attempt that came after the skip.
pub fn Folder.place_taken_by(self, index: Size) -> Size {
  require index < @attempts.size
  claim result <= index and every i in result..index {
    @attempts[i].stage is :skipped(_) or @attempts[i].is_reused()
  }

  claim result == 0 or @attempts[result - 1].stage is not :skipped(_)

  // It's the place that the student has held without a break, and no earlier one.
  claim is_one_wait(@attempts, result, index)
  claim every first in 0..result { not is_one_wait(@attempts, first, index) }

  var first = index
  for earlier in reverse 0..index {
    invariant every i in earlier + 1..first {
      if @attempts[i].stage is :skipped(at) { at < @attempts[first].submitted_at }
    }

    if @attempts[earlier].is_reused() { continue }
    :skipped(at) = @attempts[earlier].stage else break
    if @attempts[first].submitted_at <= at { first = earlier }
  }

  first
}

pub fn Folder.submit(edit self, now: Int, program: Program) {
  require @attempts.is_empty() or @attempts[@attempts.size - 1].submitted_at <= now
  claim @attempts == old @attempts + [Attempt(now, program)]

  @attempts.push(Attempt(now, program))
}

// The newest reported attempt with this code. One with an obsolete result is left out, since
// reusing that would tell the student what a replaced test said.
pub fn Folder.newest_match(self, program: Program, suite: Suite) -> Size? {
  @attempts.find_last_where(it => {
    it.program == program and it.stage is :reported(_) and it.is_current(suite)
  })
}

// Adds an attempt with the code and the results of attempt `source`.
pub fn Folder.reuse(edit self, now: Int, source: Size) {
  require source < @attempts.size and @attempts[source].stage is :reported(_)
  require @attempts[@attempts.size - 1].submitted_at <= now

  @attempts.push(Attempt.reusing(@attempts[source], source, now))
}

// Returns false, and does nothing, unless the attempt is both waiting and superseded.
pub fn Folder.skip(edit self, index: Size, now: Int) -> Bool {
  require @attempts.is_empty() or @attempts[@attempts.size - 1].submitted_at <= now
  claim result == old (@is_superseded(index) and @attempts[index].stage is :waiting)
  claim if result { @attempts[index].stage == :skipped(now) } else { identical(self, old self) }

  if not @is_superseded(index) or @attempts[index].stage is not :waiting { return false }
  @attempts[index].skip(now)
  true
}

pub fn Folder.record(edit self, index: Size, test: Test, version: Version) {
  @attempts[index].record(test, version)
}

pub fn Folder.report(edit self, index: Size, now: Int) { @attempts[index].report(now) }

// What there is to run, and what goes first. The queue isn't stored. It's read off the folders, so
// nothing can fall out of it.
import ./assignment { Student, Test, class_size }
import ./deadline
import ./folder { Folder, decides_grade }
import ./suite { Suite }
import ./turns { Turn }

pub const machine_count = 6

// Either kind of rerun can move a grade: a regrade by the attempt's score, and both by credit.
pub type Kind =
  | first_run
  | regrade  // A rerun of an attempt that counts. Its student is told the result.
  | audit    // A rerun of a superseded attempt, to see if its report misled. Nobody is told.

pub data Job {
  student: Student,
  index: Size,
  kind: Kind,
  submitted_at: Int,
  seconds: Int,
  is_superseded: Bool,

  // The time that orders the line. It's `submitted_at`, except that a first run has the time of the
  // earliest attempt that was skipped for it.
  in_line_since: Int,
}

// New work always has first call on at least one machine.
pub type RerunShare = Int where 0 <= it < machine_count

pub data Policy {
  is_fair: Bool = true,
  skips_superseded: Bool = false,
  reuses_results: Bool = false,
  rerun_share: RerunShare = 2,
  is_limited: [Bool; class_size] = [false; class_size],
}

// A job is only started when the lanes above its own are empty.
pub type Lane = urgent_reruns | new_work | other_reruns | held_work | audits

// What a place in line counts from.
pub type Reason = submission | skip | turn | hold

// Where a job stands in line. The lowest goes first, and each field settles a tie in those above.
pub data Rank {
  lane_number: Int,

  // The time that its place in that lane counts from.
  since: Int,

  // With fair turns, whoever had their last turn first goes first. Otherwise this is 0.
  last_turn_number: Int,
  in_line_since: Int,
}

pub Rank is Ordered

// The rank of an attempt that's sent now, by someone who has had no turn.
pub fn Rank.of_newcomer(now: Int) -> Rank {
  Rank { lane_number: Int(Lane.new_work), since: now, last_turn_number: 0, in_line_since: now }
}

pub fn work_needed(folder: Folder, index: Size, suite: Suite) -> Kind? {
  require index < folder.attempts.size
  spec given = folder.attempts[index]
  spec is_current = every test: Test { given.outcome(test)?.version == suite.current(test) }

  // An attempt that counts needs work until it has been reported and every result is current.
  claim if decides_grade(folder.attempts, index) {
    (result is none) == (given.stage is :reported(_) and is_current)
  }

  claim if result is some(:regrade | :audit) { not is_current }

  // An obsolete result is rerun just where it's part of a grade, or where the student heard it in
  // time to act on it. Every other attempt is left alone, unless it has yet to be graded.
  spec counts = decides_grade(folder.attempts, index)
  spec was_heard_in_time = any told in given.reports() { told.at <= 14_400 }
  claim (result == :regrade) == (not is_current and counts and given.stage is :reported(_))
  claim (result == :audit) == (not is_current and not counts and was_heard_in_time)
  claim (result == :first_run) == (given.stage is :waiting)

  attempt = folder.attempts[index]
  match attempt.stage {
    :waiting => :first_run
    :skipped(_) => none
    :reported(_) if attempt.is_current(suite) => none
    :reported(_) if not folder.is_superseded(index) => :regrade
    :reported(report) if report.at <= deadline.midnight => :audit
    :reported(_) => none
  }
}

// All the work that's left, by student and then by age.
pub fn all_jobs(folders: [Folder], suite: Suite) -> List<Job> {
  claim every student in 0..folders.size {
    every index in 0..folders[student].attempts.size {
      work_needed(folders[student], index, suite) is none
        or any job in result { job.student == student and job.index == index }
    }
  }

  claim every job in result {
    job.student < folders.size and is_true_to(job, folders[job.student], suite)
  }

  var jobs = List<Job>()
  for student, folder in folders {
    for index, attempt in folder.attempts {
      kind = work_needed(folder, index, suite) else continue
      place = if kind == :first_run { folder.place_taken_by(index) } else { index }
      jobs.push(Job {
        student,
        index,
        kind,
        submitted_at: attempt.submitted_at,
        seconds: attempt.seconds_needed(suite),
        is_superseded: folder.is_superseded(index),
        in_line_since: folder.attempts[place].submitted_at,
      })
    }
  }

  jobs
}

// A job has its attempt's own time of submission, whatever place it takes, and a rerun takes none.
spec fn is_true_to(job: Job, folder: Folder, suite: Suite) -> Bool {
  job.index < folder.attempts.size
    and work_needed(folder, job.index, suite) == job.kind
    and job.submitted_at == folder.attempts[job.index].submitted_at
    and job.is_superseded != decides_grade(folder.attempts, job.index)
    and job.in_line_since == match job.kind {
      :first_run => folder.attempts[folder.place_taken_by(job.index)].submitted_at
      :regrade | :audit => job.submitted_at
    }
}

// `regrading` is how many machines are on regrades already.
pub fn Policy.lane(self, job: Job, last_turn: Turn, now: Int, regrading: Int) -> Lane {
  match job.kind {
    :first_run => if last_turn.is_holding(now) { :held_work } else { :new_work }
    :regrade => if regrading < @rerun_share { :urgent_reruns } else { :other_reruns }
    :audit => :audits
  }
}

// The time that a job's place in its lane counts from, and why. With fair turns, a student who is
// given a machine goes to the back of the line, along with all their other attempts. With them or
// without, so does one whose hold ends. A rerun is no fault of theirs, so neither moves it.
pub fn Policy.place(self, job: Job, last_turn: Turn, now: Int) -> (Int, Reason) {
  spec usual = if @is_fair { max(job.in_line_since, last_turn.at) } else { job.in_line_since }
  spec was_held = last_turn.has_hold and now >= last_turn.at + 900
  claim result.0 == match job.kind {
    :first_run => if was_held { max(usual, last_turn.at + 900) } else { usual }
    :regrade | :audit => job.in_line_since
  }

  since = job.in_line_since
  if job.kind == :first_run {
    if last_turn.hold_end() is some(end) and since < end <= now { return (end, :hold) }
    if @is_fair and since < last_turn.at { return (last_turn.at, :turn) }
  }

  (since, if since < job.submitted_at { :skip } else { :submission })
}

pub fn Policy.rank(self, job: Job, last_turn: Turn, now: Int, regrading: Int) -> Rank {
  (since, _) = @place(job, last_turn, now)
  Rank {
    lane_number: Int(@lane(job, last_turn, now, regrading)),
    since,
    last_turn_number: if @is_fair and job.kind == :first_run { last_turn.number } else { 0 },
    in_line_since: job.in_line_since,
  }
}

// The position of the job that a free machine should take.
pub fn Policy.choose(
  self,
  jobs: [Job],
  turns: [Turn; class_size],
  now: Int,
  regrading: Int,
) -> Size? {
  claim (result is none) == jobs.is_empty()
  claim if result is some(at) {
    at < jobs.size and every other in jobs {
      Int(@lane(jobs[at], turns[jobs[at].student], now, regrading))
          <= Int(@lane(other, turns[other.student], now, regrading))
        and not (@is_fair and jumps_ahead(jobs[at], other, turns, now))
    }
  }

  // Regrades go first until they have their share. Beyond it, they only go ahead of held work and
  // audits. Held work goes ahead of no other new work, and an audit ahead of nothing but another.
  claim if result is some(at) {
    every other in jobs {
      is_held = turns[jobs[at].student].is_holding(now)
      is_other_held = turns[other.student].is_holding(now)
      match (jobs[at].kind, other.kind) {
        (:first_run, :first_run) => is_other_held or not is_held
        (:first_run, :regrade) => regrading >= @rerun_share and not is_held
        (:regrade, :first_run) => regrading < @rerun_share or is_other_held
        (:audit, _) => other.kind == :audit
        else => true
      }
    }
  }

  first = try jobs.first()
  var best: Size = 0, best_rank = @rank(first, turns[first.student], now, regrading)
  for at, job in jobs {
    invariant best_rank == @rank(jobs[best], turns[jobs[best].student], now, regrading)
    invariant every seen in jobs[..at] {
      best_rank <= @rank(seen, turns[seen.student], now, regrading)
    }

    rank = @rank(job, turns[job.student], now, regrading)
    if rank < best_rank { (best, best_rank) = (at, rank) }
  }

  best
}

// Whether `job` would be its student's second turn while `other` has waited, without being held
// and without its own student having one.
spec fn jumps_ahead(job: Job, other: Job, turns: [Turn; class_size], now: Int) -> Bool {
  job.kind == :first_run
    and other.kind == :first_run
    and not turns[other.student].is_holding(now)
    and came_during_wait(turns[job.student], other.in_line_since, turns[other.student])
}

// Whether `turn` came while a student was waiting and wasn't held, who has had work in the queue
// from `since` on, and whose own last turn was `own`.
pub spec fn came_during_wait(turn: Turn, since: Int, own: Turn) -> Bool {
  free_from = if own.has_hold { own.at + 900 } else { own.at }
  turn.at >= since and turn.at >= free_from and turn.number > own.number
}

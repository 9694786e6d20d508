// A copy of the queue for the plan to play out. It gives the jobs in the order that the grader
// would choose them, without looking through them all for each one.
import ./assignment { class_size }
import ./grader { Grader }
import ./queue { Job, Lane, Policy, Rank }
import ./turns { Turn, Turns }

// A job's rank, and then its position in the queue, which settles a tie.
type Entry = (Rank, Size)

fn goes_first(a: Entry, b: Entry) -> Bool { a < b }

pub type Lineup {
  turns: Turns,
  policy: Policy,
  jobs: List<Job>,

  // There's a line for each lane, though the regrades stay in one whichever lane they're in. Of a
  // student's new attempts only the oldest is here, since its turn moves the rest.
  lines: List<Heap<Entry>>,
}

pub fn Lineup.of(grader: Grader) -> Lineup {
  var lineup = Lineup {
    turns: grader.turns,
    policy: grader.policy,
    jobs: grader.queue(),
    lines: Lane.all.map(_ => Heap<Entry>()),
  }

  var has_entered = [false; class_size]
  for position in 0..lineup.jobs.size {
    if lineup.jobs[position] is Job { kind: :first_run, student, .. } {
      if has_entered[student] { continue }
      has_entered[student] = true
    }

    lineup.enter(position, grader.now)
  }

  lineup
}

fn Lineup.enter(edit self, position: Size, now: Int) {
  rank = @policy.rank(@jobs[position], @turns.last[@jobs[position].student], now, 0)
  @lines[rank.lane_number].push((rank, position), goes_first)
}

fn Lineup.lane(self, position: Size, now: Int, regrading: Int) -> Lane {
  @policy.lane(@jobs[position], @turns.last[@jobs[position].student], now, regrading)
}

// Moves the attempts whose holds have ended in among the new work.
fn Lineup.end_holds(edit self, now: Int) {
  held = Int(Lane.held_work)
  if @lines[held].unordered().all(((_, at)) => @lane(at, now, 0) == :held_work) { return }
  for (_, at) in replace(edit @lines[held], Heap()).into_list() { @enter(at, now) }
}

// Starts the job that a machine would take at `now`. Returns it, with its student's turn before.
pub fn Lineup.start_next(edit self, now: Int, regrading: Int) -> (Job, Turn)? {
  @end_holds(now)
  heads = @lines.filter_map(line => line.peek())
  (rank, position) = try heads.min_by(((_, at)) => Int(@lane(at, now, regrading)))
  @lines[rank.lane_number].pop(goes_first)

  job = copy @jobs[position]
  last_turn = copy @turns.last[job.student]
  if job.kind == :first_run {
    @turns.record(job.student, now, @policy.is_limited[job.student])
    if @next_attempt(position) is some(next) { @enter(next, now) }
  }

  (job, last_turn)
}

// The same student's next new attempt. The queue is in order of student, and then of age.
fn Lineup.next_attempt(self, position: Size) -> Size? {
  for later in position + 1..@jobs.size {
    if @jobs[later].student != @jobs[position].student { break }
    if @jobs[later].kind == :first_run { return later }
  }

  none
}

// When and where each job will run, if nothing else is submitted or changed. This plays out just
// the queue, which is far quicker than running a copy of the grader. A test holds the two together.
import ./assignment { Student, full_run_seconds }
import ./grader { Grader, Run }
import ./lineup { Lineup }
import ./queue { Job, Kind, Rank, machine_count }
import ./turns { Turn }

// `last_turn` is the student's latest when the job comes to start, or now if it's on a machine.
pub data Slot { job: Job, machine: Size, starts_at: Int, ends_at: Int, last_turn: Turn }

pub data Plan {
  // The jobs that are on the machines.
  running: List<Slot>,

  // The rest, in the order that they'll start.
  queued: List<Slot>,

  // How long a result would take for someone with nothing in the queue, who submitted now.
  newcomer_wait: Int,
}

pub fn Plan.of(grader: Grader) -> Plan {
  running = running_slots(grader)
  var latest: [Slot?; machine_count] = [none; machine_count]
  for slot in running { latest[slot.machine] = slot }

  var lineup = Lineup.of(grader), queued = List<Slot>(), newcomer_start: Int? = none
  loop {
    (machine, starts_at) = first_free(latest, grader.now)
    regrading = latest.count(it => {
      it is some(slot) and slot.job.kind == :regrade and slot.ends_at > starts_at
    })

    (job, last_turn) = lineup.start_next(starts_at, regrading) else {
      newcomer_wait = (newcomer_start else starts_at) + full_run_seconds - grader.now
      return Plan { running, queued, newcomer_wait }
    }

    rank = grader.policy.rank(job, last_turn, starts_at, regrading)
    if newcomer_start is none and not is_ahead_of_newcomer(rank, grader.now) {
      newcomer_start = starts_at
    }

    slot = Slot { job, machine, starts_at, ends_at: starts_at + job.seconds, last_turn }
    latest[machine] = slot
    queued.push(slot)
  }
}

pub fn Plan.slots(self) -> List<Slot> { @running + @queued }

pub fn Plan.slot_of(self, student: Student, index: Size) -> Slot? {
  @slots().first_where(slot => slot.job.student == student and slot.job.index == index)
}

// The first runs that haven't started.
pub fn Plan.waiting_attempts(self) -> List<Job> {
  @queued.map(slot => slot.job).filter(job => job.kind == :first_run)
}

// The waiting attempt whose place in line has been held the longest.
pub fn Plan.longest_waiting(self) -> Job? { @waiting_attempts().min_by(job => job.in_line_since) }

// How many jobs of this kind haven't ended.
pub fn Plan.count(self, kind: Kind) -> Int {
  @running.count(slot => slot.job.kind == kind) + @queued.count(slot => slot.job.kind == kind)
}

pub fn Plan.end_of(self, kind: Kind) -> Int? {
  @slots().filter(slot => slot.job.kind == kind).map(slot => slot.ends_at).max()
}

// A machine has its job as it was at the start, and the student may have submitted since.
fn running_slots(grader: Grader) -> List<Slot> {
  claim every slot in result {
    slot.job.is_superseded == grader.folders[slot.job.student].is_superseded(slot.job.index)
  }

  var slots = List<Slot>()
  for machine, state in grader.machines {
    run = state else continue
    ends_at = end_of(run, grader)
    is_superseded = grader.folders[run.job.student].is_superseded(run.job.index)
    job = Job { ..run.job, is_superseded }
    last_turn = grader.turns.last[job.student]
    slots.push(Slot { job, machine, starts_at: run.started_at, ends_at, last_turn })
  }

  slots
}

// The test in hand counts toward what the attempt needs, unless it has been replaced meanwhile.
fn end_of(run: Run, grader: Grader) -> Int {
  needed = grader.folders[run.job.student].attempts[run.job.index].seconds_needed(grader.suite)
  is_wasted = run.version != grader.suite.current(run.test)
  run.ends_at + needed - if is_wasted { 0 } else { Int(run.test.seconds) }
}

// A newcomer goes ahead of anyone whose last turn is in this very second or later, and anyone whose
// hold has yet to end.
fn is_ahead_of_newcomer(rank: Rank, now: Int) -> Bool { rank <= Rank.of_newcomer(now) }

fn first_free(latest: [Slot?], now: Int) -> (Size, Int) {
  var best: (Size, Int) = (0, latest[0]?.ends_at else now)
  for machine, slot in latest {
    free_at = slot?.ends_at else now
    if free_at < best.1 { best = (machine, free_at) }
  }

  best
}

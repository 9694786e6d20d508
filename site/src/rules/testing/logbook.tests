// A plain model of the stored results, kept by watching the machines. From the folders it takes
// only what was submitted, when, and whether it was skipped. It calls none of the grader's rules.
import ../assignment { Program, Student, Test }
import ../attempt { Attempt }
import ../credit { Coverage, Credits }
import ../grade { Grade, Status }
import ../grade_change { Cause, GradeChange }
import ../grader { Grader, Run }
import ../misled { Misled, Upshot }
import ../queue { Kind }
import ../suite { Suite, Version }

// A time at which the student was sent results, and the tests that were in force then.
data Hearing { at: Int, suite: Suite }

data Entry {
  program: Program,
  submitted_at: Int,
  is_late: Bool,
  in_line_since: Int,
  is_skipped: Bool = false,
  ran: Map<Test, Version> = Map(),
  hearings: List<Hearing> = [],
}

// A student's last turn, and whether they've been held since, by a limit that's still on.
data LastTurn { at: Int = 0, number: Int = 0, was_held: Bool = false }

// A job that a machine took, and how things stood just before.
pub data Start {
  at: Int,
  kind: Kind,
  needed: Kind?,
  is_held: Bool,
  is_first_of_new_work: Bool,
  regrading: Int,
  share: Int,
  line: Line,
}

// How many attempts have work to be done, and no machine.
pub data Line { new_work: Int = 0, held_work: Int = 0, regrades: Int = 0, audits: Int = 0 }

// Whether some other job in line should have had the machine.
pub fn is_out_of_turn(start: Start) -> Bool {
  is_share_used = start.regrading >= start.share
  match start.kind {
    :regrade => is_share_used and start.line.new_work > 0
    :first_run if not start.is_first_of_new_work => true
    :first_run if start.is_held => start.line.new_work + start.line.regrades > 0
    :first_run => not is_share_used and start.line.regrades > 0
    :audit => start.line != Line { audits: start.line.audits }
  }
}

pub type Logbook {
  pub readonly starts: List<Start> = [],
  pub readonly changes: List<GradeChange> = [],
  entries: Map<Student, List<Entry>> = Map(),
  machines: [Run?; 6] = [none; 6],
  turns: Map<Student, LastTurn> = Map(),
  credits: Credits = Credits {},

  // The place of a skipped attempt that had no heir, by its student and the second of the skip.
  spare_places: Map<(Student, Int), Int> = Map(),
}

pub fn Logbook.new() -> Logbook { Logbook {} }

// Call this each second, and after each submission and decision.
pub fn Logbook.watch(edit self, grader: Grader) {
  @note_submissions(grader)
  @note_holds(grader)
  @note_choice(grader)
  for machine in 0..6 {
    run = copy @machines[machine] else continue
    if run.ends_at <= grader.now { @end_test(machine, run, grader) }
  }

  for machine, state in grader.machines {
    if @machines[machine] is some(earlier) {
      expect state?.job == earlier.job
    } else if state is some(run) {
      @note_start(run, grader)
    }

    if state is some(run) and state != @machines[machine] {
      expect not has_run(@entries[run.job.student][run.job.index], run.test, grader.suite)
      expect run.version == grader.suite.current(run.test)
    }

    @machines[machine] = state
  }
}

fn Logbook.note_submissions(edit self, grader: Grader) {
  for student, folder in grader.folders {
    for index, attempt in folder.attempts {
      if index == @entries.get_or_insert(student, []).size {
        @note_arrival(student, attempt, grader)
      }
    }

    for index, attempt in folder.attempts {
      if attempt.stage is :skipped(_) and not @entries[student][index].is_skipped {
        @note_skip(student, index, grader.now)
      }

      expect @entries[student][index].is_skipped == (attempt.stage is :skipped(_))
    }
  }
}

// The logbook decides for itself whether an attempt should take another's results.
fn Logbook.note_arrival(edit self, student: Student, attempt: Attempt, grader: Grader) {
  at = attempt.submitted_at
  var entry = Entry {
    program: attempt.program,
    submitted_at: at,
    is_late: at > 14_400,
    in_line_since: at,
  }

  var source: Size? = none
  for index, earlier in @entries[student] {
    is_same = Test.all.all(test => earlier.program.answer(test) == entry.program.answer(test))
    is_known = not earlier.hearings.is_empty() and has_run_all(earlier, grader.suite)
    if grader.policy.reuses_results and is_same and is_known { source = index }
  }

  if source is some(index) {
    entry.ran = @entries[student][index].ran
    entry.hearings.push(Hearing { at, suite: grader.suite })
  } else {
    entry.in_line_since = @spare_places.swap_remove((student, at)) else at
  }

  expect attempt.same_as == source
  expect attempt.reports().map(it => (it.at, Test.all.map(test => it.passed[Int(test)])))
    == entry.hearings.map(it => (it.at, Test.all.map(test => passes(entry, test, it.suite))))
  @entries[student].push(entry)
}

// A skipped attempt hands its place to the next that's waiting.
fn Logbook.note_skip(edit self, student: Student, index: Size, now: Int) {
  @entries[student][index].is_skipped = true
  place = @entries[student][index].in_line_since
  for later in index + 1..@entries[student].size {
    edit heir = @entries[student][later]
    if heir.is_skipped or not heir.hearings.is_empty() { continue }
    heir.in_line_since = place
    return
  }

  @spare_places[(student, now)] = min(place, @spare_places.get((student, now)) else place)
}

fn Logbook.is_held(self, student: Student, grader: Grader) -> Bool {
  grader.policy.is_limited[student]
    and @turns.get(student) is some(turn)
    and grader.now - turn.at < 900
}

fn Logbook.note_holds(edit self, grader: Grader) {
  for student in @turns.keys() {
    if @is_held(student, grader) { @turns[student].was_held = true }
    if not grader.policy.is_limited[student] { @turns[student].was_held = false }
  }
}

fn Logbook.note_choice(edit self, grader: Grader) {
  test = Test.all.first_where(it => @credits.of(it) != grader.credits.of(it)) else return
  earlier = replace(edit @credits, grader.credits)
  for student in @entries.keys().sorted() {
    @note_move(student, @points_of(student, earlier), test, :choice, grader.now)
  }
}

fn Logbook.note_move(edit self, student: Student, from: Int?, test: Test, cause: Cause, at: Int) {
  if from is some(before) and @points_of(student, @credits) is some(after) and before != after {
    @changes.push(GradeChange { student, test, cause, at, before, after })
  }
}

fn Logbook.end_test(edit self, machine: Size, run: Run, grader: Grader) {
  student = run.job.student
  earlier = @points_of(student, @credits)
  if run.version == grader.suite.current(run.test) {
    @entries[student][run.job.index].ran[run.test] = run.version
  }

  cause: Cause = if run.job.kind == :regrade { :regrade } else { :audit }
  @note_move(student, earlier, run.test, cause, grader.now)

  edit entry = @entries[student][run.job.index]
  if has_run_all(entry, grader.suite) {
    if run.job.kind != :audit {
      entry.hearings.push(Hearing { at: grader.now, suite: grader.suite })
    }

    @machines[machine] = none
  }
}

fn Logbook.note_start(edit self, run: Run, grader: Grader) {
  start = Start {
    at: grader.now,
    kind: run.job.kind,
    needed: need_of(@entries[run.job.student], run.job.index, grader.suite),
    is_held: @is_held(run.job.student, grader),
    is_first_of_new_work: @first_of_new_work(grader) == (run.job.student, run.job.index),
    regrading: @machines.count(it => it?.job.kind == :regrade),
    share: grader.policy.rerun_share,
    line: @line(grader),
  }

  @starts.push(start)
  if run.job.kind == :first_run {
    @turns[run.job.student] = LastTurn { at: grader.now, number: @starts.size }
  }
}

fn Logbook.is_running(self, student: Student, index: Size) -> Bool {
  @machines.any(it => it?.job.student == student and it?.job.index == index)
}

// The new attempt that should start before any other.
fn Logbook.first_of_new_work(self, grader: Grader) -> (Student, Size)? {
  var places = List<(Bool, Int, Int, Int, (Student, Size))>()
  for student, entries in @entries {
    turn = @turns.get(student) else LastTurn {}
    is_held = @is_held(student, grader)
    released_at = if turn.was_held and not is_held { turn.at + 900 } else { 0 }
    (turn_at, tie) = if grader.policy.is_fair { (turn.at, turn.number) } else { (0, 0) }
    for index, entry in entries {
      if entry.is_skipped or not entry.hearings.is_empty() or @is_running(student, index) {
        continue
      }

      since = entry.in_line_since
      places.push((is_held, max(released_at, max(turn_at, since)), tie, since, (student, index)))
    }
  }

  places.min().map(place => place.4)
}

pub fn Logbook.line(self, grader: Grader) -> Line {
  var line = Line {}
  for student, entries in @entries {
    for index in 0..entries.size {
      if @is_running(student, index) { continue }
      match need_of(entries, index, grader.suite) {
        some(:first_run) if @is_held(student, grader) => line.held_work += 1
        some(:first_run) => line.new_work += 1
        some(:regrade) => line.regrades += 1
        some(:audit) => line.audits += 1
        none => {}
      }
    }
  }

  line
}

fn has_run(entry: Entry, test: Test, suite: Suite) -> Bool {
  entry.ran.get(test) == suite.current(test)
}

fn has_run_all(entry: Entry, suite: Suite) -> Bool {
  Test.all.all(test => has_run(entry, test, suite))
}

fn counts(entries: [Entry], index: Size) -> Bool {
  entries[index + 1..].all(later => later.is_late != entries[index].is_late)
}

fn need_of(entries: [Entry], index: Size, suite: Suite) -> Kind? {
  entry = entries[index]
  if entry.is_skipped or has_run_all(entry, suite) { return none }
  if entry.hearings.is_empty() { return :first_run }
  if counts(entries, index) { return :regrade }
  if entry.hearings.any(it => it.at <= 14_400) { :audit } else { none }
}

// What the student heard of a test on this attempt, in the reports that could earn credit.
fn covered_verdicts(entry: Entry, test: Test, coverage: Coverage) -> List<Bool> {
  if coverage == :nobody { return [] }
  heard = entry.hearings.filter(it => it.at <= 14_400).map(it => passes(entry, test, it.suite))
  heard.filter(passed => coverage == :anyone_misled or not passed)
}

fn stored_verdict(entry: Entry, test: Test) -> Bool {
  entry.program.answer(test) == entry.ran[test].expected
}

fn earns_credit(entry: Entry, test: Test, coverage: Coverage) -> Bool {
  covered_verdicts(entry, test, coverage).any(heard => heard != stored_verdict(entry, test))
}

pub fn Logbook.credited(self, student: Student, credits: Credits) -> List<Test> {
  Test.all.filter(test => {
    @entries.get(student) is some(entries)
      and entries.any(entry => earns_credit(entry, test, credits.of(test)))
  })
}

fn Logbook.points_of(self, student: Student, credits: Credits) -> Int? {
  entries = @entries[student]
  credited = @credited(student, credits)
  var scores = List<Int>()
  for index, entry in entries {
    if not counts(entries, index) or entry.hearings.is_empty() { continue }
    passed = Test.all.filter(test => credited.has(test) or stored_verdict(entry, test))
    scores.push(max(0, passed.sum(test => Int(test.points)) - if entry.is_late { 20 } else { 0 }))
  }

  scores.max()
}

fn awaits_audit(entries: [Entry], test: Test, coverage: Coverage, suite: Suite) -> Bool {
  covered = entries.filter(entry => not covered_verdicts(entry, test, coverage).is_empty())
  current = covered.filter(entry => has_run(entry, test, suite))
  current.size < covered.size and not current.any(entry => earns_credit(entry, test, coverage))
}

pub fn Logbook.grade(self, student: Student, suite: Suite, now: Int) -> Grade {
  entries = @entries.get(student) else return Grade { points: none, status: :missing }
  needs = [false, true].filter_map(is_late => {
    need_of(entries, try entries.find_last_where(it => it.is_late == is_late), suite)
  })

  status: Status = if needs.has(:regrade) {
    :obsolete
  } else if needs.has(:first_run) {
    :waiting
  } else if Test.all.any(test => awaits_audit(entries, test, @credits.of(test), suite)) {
    :awaiting_audit
  } else if now <= 16_200 {
    :provisional
  } else {
    :final
  }

  points = @points_of(student, @credits)
  Grade { points, credit: (points else 0) - (@points_of(student, Credits {}) else 0), status }
}

fn passes(entry: Entry, test: Test, suite: Suite) -> Bool {
  entry.program.answer(test) == suite.current(test).expected
}

// Those who were misled, as far as the tests that have been run show. With `sees_all`, it's
// everyone who was, whether or not their attempts were rerun.
pub fn Logbook.misled(self, suite: Suite, sees_all: Bool = false) -> List<Misled> {
  var found = List<Misled>()
  for test in Test.all {
    for student in @entries.keys().sorted() {
      entries = @entries[student]
      wrong =
        wrong_verdicts(entries.filter(it => sees_all or has_run(it, test, suite)), test, suite)
      (told_at, verdict) = wrong.min_by(((at, _)) => at) else continue
      heard_by_then = entries.filter(it => it.hearings.any(hearing => hearing.at <= told_at))
      is_known = sees_all or heard_by_then.all(it => has_run(it, test, suite))
      told_passed: Bool? = if is_known { verdict } else { none }
      last = entries.last_where(it => not it.is_late) else panic("they heard by midnight")
      upshot: Upshot = if not sees_all and not has_run(last, test, suite) {
        :not_known_yet
      } else if passes(last, test, suite) {
        :passes
      } else if wrong.any(((_, passed)) => not passed) {
        :broke_working_code
      } else {
        :kept_a_bug
      }

      found.push(Misled { student, test, told_at, told_passed, upshot })
    }
  }

  found
}

// When each wrong verdict was heard, by midnight, and whether it was a pass.
fn wrong_verdicts(entries: [Entry], test: Test, suite: Suite) -> List<(Int, Bool)> {
  var wrong = List<(Int, Bool)>()
  for entry in entries {
    for hearing in entry.hearings {
      verdict = passes(entry, test, hearing.suite)
      if hearing.at <= 14_400 and verdict != passes(entry, test, suite) {
        wrong.push((hearing.at, verdict))
      }
    }
  }

  wrong
}

import ../rules/deadline { midnight }
import ../rules/testing/deserved { deserved_points }
import ../rules/testing/referee { Referee }
import ./names { name_of }

const busy_shift: List<Decision> = [
  Decision { at: 9000, choice: :skip_superseded(true) },
  Decision { at: 9500, choice: :limit(List.filled_by(100, student => student), true) },
  Decision { at: 10_000, choice: :replace(:part_hour, 9) },
  Decision { at: 12_000, choice: :take_turns(false) },
]

test "students submit more often in each hour up to midnight, and waits grow" {
  set_time_limit(120s)
  night = Night.replay(1, [], midnight)
  times = night.grader.folders.flat_map(folder => folder.attempts.map(it => it.submitted_at))
  for h in 1..4 {
    expect times.count(at => at / hour == h) > times.count(at => at / hour == h - 1)
  }

  expect night.waits.size == 241
  expect night.waits[60] < night.waits[180] < night.waits[240]
}

test "a whole night ends with everyone's deserved grade, and it's final" {
  set_time_limit(120s)
  grader = Night.replay(1, busy_shift, Int.max_value()).grader
  for student, folder in grader.folders {
    expect grader.grade(student).points == deserved_points(folder, Suite(with_bugs([])))
    expect grader.grade(student).status == :final
  }
}

test "a replay is the same as the night that was lived in small steps" {
  set_time_limit(120s)
  var night = Night(1)
  for decision in busy_shift[..3] {
    while night.now() < decision.at { night.run_until(min(night.now() + 7, decision.at)) }
    expect night.decide(decision.choice)
    expect not night.decide(decision.choice)
  }

  replayed = Night.replay(1, busy_shift, 10_000)
  expect replayed.grader == night.grader and replayed.decisions == night.decisions
}

type Move = wait(u8) | decide(Choice) | drag(List<RerunShare>)

// These nights start at 8 pm and are short, so that many can be tried.
test "whatever is decided, a replay has the same decisions and the same night" (
  seed: u32,
  moves: List<Move>,
) {
  set_time_limit(120s)
  var night = Night(seed)
  for move in moves {
    match move {
      :wait(seconds) => night.run_until(night.now() + seconds)
      :decide(choice) => _ = night.decide(choice)
      :drag(shares) => for share in shares { _ = night.decide(:share_with_reruns(share)) }
    }
  }

  saved = json.decode<List<Decision>>(json.encode(night.decisions))
  replayed = Night.replay(seed, saved, night.now())
  expect replayed.decisions == night.decisions
  expect replayed.grader == night.grader
  expect replayed.waits == night.waits and replayed.complaints == night.complaints
}

test "some students whose grades fall in a regrade fix their code before midnight" {
  set_time_limit(120s)
  grader = Night.replay(1, busy_shift[..3], midnight).grader
  expect grader.changes.count(it => it.before == 100 and grader.grade(it.student).points == 100)
    >= 5
}

test "on a night of skipping, nobody has two turns while another student waits for one" {
  set_time_limit(120s)
  var night = Night.replay(5, [], shift_start), referee = Referee()
  expect night.decide(:skip_superseded(true))
  while not night.is_over() {
    referee.watch(night.grader)
    night.run_until(night.now() + 1)
  }

  expect referee.fouls.first() == none

  // Six machines start 540 runs between 10:30 pm and midnight.
  expect referee.turns.size > 540
}

const reusing = [Decision { at: shift_start, choice: :reuse_results(true) }]

test "on the first night, Lena Varga's fourth attempt is the first to be reused" {
  set_time_limit(120s)
  var night = Night.replay(5, reusing, shift_start + 19)
  expect night.grader.folders.all(folder => not folder.attempts.any(it => it.is_reused()))
  night.run_until(shift_start + 20)
  lena = night.grader.folders.find_where(folder => folder.attempts.any(it => it.is_reused()))
    else panic("somebody's was")
  attempts = night.grader.folders[lena].attempts
  expect name_of(lena) == "Lena Varga" and attempts.map(it => it.same_as) == [none, none, none, 0]
  expect attempts.map(it => it.stage is :reported(_)) == [true, false, false, true]
  expect attempts[3].submitted_at == shift_start + 20 and attempts[3].score() == 55
}

test "a student hears a reused attempt's report in the same second, once, and acts on it" {
  set_time_limit(120s)
  var night = Night.replay(5, reusing, shift_start), heard = 0, revised = 0
  while night.now() < shift_start + 20 * minute {
    now = night.now() + 1
    due = Set.of(night.agenda.get(now) else [])
    var expected = Map<Student, Person>()
    for student in due { expected[student] = night.people[student] }
    night.run_until(now)
    for student, edit person in expected {
      attempts = night.grader.folders[student].attempts
      reports = attempts.flat_map(it => it.reports()).filter(it => it.at == now)
      last = attempts.last() else continue
      if not last.is_reused() or last.submitted_at != now or reports.size > 1 { continue }
      program = person.submit(now, false)
      had_stopped = person.next_submission is none
      _ = person.hear(reports[0], program, night.grader.suite)
      expect night.people[student].program == person.program
      expect night.people[student].next_submission == person.next_submission
      heard += 1
      if person.next_submission is some(at) {
        expect night.agenda[at].has(student)
        if had_stopped { revised += 1 }
      }
    }
  }

  expect heard > 20 and revised > 0
}

import ../rules/deadline { midnight }
import ../rules/referee { Referee }
import ../rules/steps { deserved_points }

const busy_shift: List<Decision> = [
  Decision { at: 9000, choice: :skip_superseded(true) },
  Decision { at: 9500, choice: :limit(List.filled_by(100, student => student), true) },
  Decision { at: 10_000, choice: :replace(:part_hour, 9) },
  Decision { at: 12_000, choice: :take_turns(false) },
]

test "students submit more often in each hour up to midnight, and waits grow" {
  set_time_limit(120s)
  night = Night.replay(1, [], midnight)
  times = night.grader.folders.flat_map(folder => folder.attempts.map(it => it.submitted_at))
  for h in 1..4 {
    expect times.count(at => at / hour == h) > times.count(at => at / hour == h - 1)
  }

  expect night.waits.size == 241
  expect night.waits[60] < night.waits[180] < night.waits[240]
}

test "a whole night ends with everyone's deserved grade, and it's final" {
  set_time_limit(120s)
  grader = Night.replay(1, busy_shift, Int.max_value()).grader
  for student, folder in grader.folders {
    expect grader.grade(student).points == deserved_points(folder, Suite(with_bugs([])))
    expect grader.grade(student).status == :final
  }
}

test "a replay is the same as the night that was lived in small steps" {
  set_time_limit(120s)
  var night = Night(1)
  for decision in busy_shift[..3] {
    while night.now() < decision.at { night.run_until(min(night.now() + 7, decision.at)) }
    expect night.decide(decision.choice)
    expect not night.decide(decision.choice)
  }

  replayed = Night.replay(1, busy_shift, 10_000)
  expect replayed.grader == night.grader and replayed.decisions == night.decisions
}

type Move = wait(u8) | decide(Choice) | drag(List<RerunShare>)

// These nights start at 8 pm and are short, so that many can be tried.
test "whatever is decided, a replay has the same decisions and the same night" (
  seed: u32,
  moves: List<Move>,
) {
  set_time_limit(120s)
  var night = Night(seed)
  for move in moves {
    match move {
      :wait(seconds) => night.run_until(night.now() + seconds)
      :decide(choice) => _ = night.decide(choice)
      :drag(shares) => for share in shares { _ = night.decide(:share_with_reruns(share)) }
    }
  }

  saved = json.decode<List<Decision>>(json.encode(night.decisions))
  replayed = Night.replay(seed, saved, night.now())
  expect replayed.decisions == night.decisions
  expect replayed.grader == night.grader
  expect replayed.waits == night.waits and replayed.complaints == night.complaints
}

test "some students whose grades fall in a regrade fix their code before midnight" {
  set_time_limit(120s)
  grader = Night.replay(1, busy_shift[..3], midnight).grader
  expect grader.changes.count(it => it.before == 100 and grader.grade(it.student).points == 100)
    >= 5
}

test "on a night of skipping, nobody has two turns while another student waits for one" {
  set_time_limit(120s)
  var night = Night.replay(5, [], shift_start), referee = Referee()
  expect night.decide(:skip_superseded(true))
  while not night.is_over() {
    referee.watch(night.grader)
    night.run_until(night.now() + 1)
  }

  expect referee.fouls.first() == none

  // Six machines start 540 runs between 10:30 pm and midnight.
  expect referee.turns.size > 540
}

// Whole nights of generated decisions. Freedom from panics isn't proved, so it rests on these.
import codec
import random { Rng }
import sha256
import ../rules/assignment { Student, Test, everyone }
import ../rules/credit { Coverage }
import ../rules/deadline { minute }
import ../rules/flooding { unlimited_flooders }
import ../rules/misled { find_misled }
import ../rules/plan { Plan }
import ../rules/testing/deserved { deserved_points }
import ../rules/testing/referee { Referee }
import ../rules/testing/stopwatch { Stopwatch }
import ./advice { advise }
import ./night { Choice, Night, shift_start }
import ./programs { right_answer }
import ./summary { Summary }

fn some_students(edit rng: Rng) -> List<Student> {
  share = rng.float()
  everyone.filter(_ => rng.chance(share))
}

fn any_choice(night: Night, edit rng: Rng) -> Choice {
  match rng.below(12) {
    0 => :take_turns(rng.chance(0.7))
    1 => :skip_superseded(rng.chance(0.5))
    2 => :share_with_reruns(rng.below(6))
    3 | 4 => :limit(unlimited_flooders(night.grader), true)
    5 | 6 => :limit(some_students(edit rng), rng.chance(0.5))
    7 => {
      test = Test.all[rng.below(Test.all.size)]
      :replace(test, right_answer(test) + rng.below(2))
    }
    8 | 9 => {
      replaced = Test.all.filter(test => night.grader.suite.was_replaced(test))
      if replaced.is_empty() { return :give_credit(:part_hour, :anyone_misled) }
      :give_credit(replaced[rng.below(replaced.size)], Coverage.all[rng.below(3)])
    }
    else => {
      jobs = night.grader.queue()
      if jobs.is_empty() { return :skip(0, 0) }
      job = jobs[rng.below(jobs.size)]
      :skip(job.student, u16(job.index))
    }
  }
}

// A night with up to 60 decisions, and with `may_reuse`, a few more that switch reuse on and off.
// `watch` is shown it after each second, and each decision.
pub fn meddle(seed: u32, may_reuse: Bool = false, watch: fn(Night)) -> Night {
  var night = Night(seed), rng = random.new(seed)
  times = List.filled_by(60, _ => shift_start + rng.below(150 * minute))
  while not night.is_over() {
    night.run_until(night.now() + 1)
    watch(night)
    for _ in 0..times.count(at => at == night.now()) {
      _ = night.decide(any_choice(night, edit rng))
      watch(night)
    }

    if may_reuse and night.now() >= shift_start and night.now() % (10 * minute) == 0 {
      _ = night.decide(:reuse_results(rng.chance(0.7)))
    }
  }

  night
}

test "a whole night of generated decisions is fair, and ends with every grade final and deserved" {
  set_time_limit(240s)

  // Each of these classes has a different faulty test.
  seed = u32(each(5..9))
  may_reuse = each(false, true)
  var referee = Referee(), stopwatch = Stopwatch()
  last = meddle(seed, may_reuse: may_reuse, night => {
    referee.watch(night.grader)
    stopwatch.watch(night.grader)
    if night.now() % (5 * minute) == 0 {
      _ = advise(night, Plan.of(night.grader), unlimited_flooders(night.grader).size)
      _ = find_misled(night.grader)
    }
  })

  expect last.decisions.size >= 20 and referee.fouls.first() == none
  expect last.decisions.any(it => it.choice is :give_credit(_, _))
  expect last.grader.folders.any(folder => folder.attempts.any(it => it.is_reused())) == may_reuse
  expect Summary.of(last).longest_silence == stopwatch.longest
  for student, folder in last.grader.folders {
    expect last.grader.grade(student).points
      == deserved_points(folder, last.grader.suite, last.grader.credits)
    expect last.grader.grade(student).status == :final
  }

  expect Night.replay(seed, last.decisions, last.now()).grader == last.grader
}

// This moves with any submission, report, wait or complaint, and with the night's summary.
fn fingerprint(night: Night) -> Text {
  summary = Summary.of(night)
  var story = List<Int>()
  for student, folder in night.grader.folders {
    for attempt in folder.attempts {
      story.extend([student, attempt.submitted_at, attempt.score()])
      story.extend(attempt.program.answers)
      for report in attempt.reports() { story.extend([report.at, report.passed.count(it => it)]) }
    }
  }

  story.extend(night.waits + night.complaints.map(it => it.at))
  story.extend([summary.longest_silence, summary.deciding_wait, summary.ended_at])
  codec.hex(sha256.sha256(story.map(it => "{it}").join(" "))[..6])
}

// These were taken before there was a switch for reusing results.
test "with no results reused, a night goes just as it always has" {
  set_time_limit(120s)
  expect fingerprint(Night.unattended(5)) == "c2c99170b59c"
}

test "with no results reused, so does a night of generated decisions" {
  set_time_limit(240s)
  (seed, expected) =
    each((5, "39829fedd2b2"), (6, "9989319c7457"), (7, "57d79aa51e97"), (8, "1e3a923991eb"))
  expect fingerprint(meddle(u32(seed), _ => {})) == expected
}

// Things that can happen to a grader, for tests to generate.
import random
import ../assignment { Program, Student, Test }
import ../credit { Coverage }
import ../deadline { midnight }
import ../grader { Grader }
import ../queue { Policy, RerunShare }
import ../suite { Suite }
import ./samples { correct, has_no_cap, rounds_down }
import ./scenes { pass_time, set_limit }

fn watch_time(edit grader: Grader, seconds: Int, watch: fn(Grader)) {
  for _ in 0..seconds {
    _ = grader.tick()
    watch(grader)
  }
}

// A long run of steps may go on past closing time.
fn try_to_submit(edit grader: Grader, student: Student, program: Program) {
  grader.submit(student, program) catch _ { expect grader.now > 16_200 }
}

type Few = Int where 0 <= it < 3

pub type Step =
  | submit(student: Few, program: Few, extra: Few)
  | crowd(size: Few, seconds_apart: Few)  // Other students submit, so that a line forms.
  | wait(u8)
  | skip(student: Few, from_end: Few)
  | replace(Test, program: Few)
  | flip(test: Few)  // A replacement that's never refused, of a test that the programs differ in.
  | set_policy(is_fair: Bool, skips: Bool, share: RerunShare, limited: Few?)
  | limit(student: Few, is_limited: Bool)
  | give_credit(test: Few, Coverage)
  | reuse(Bool)

const flipped_tests = [Test.part_hour, :daily_cap, :whole_week]

// A grader that has taken these steps, from a few minutes before midnight on.
pub fn after_steps(steps: [Step]) -> Grader {
  watch_steps(steps, _ => {})
}

// The same, but `watch` is shown the grader after each second, submission and decision.
pub fn watch_steps(steps: [Step], watch: fn(Grader)) -> Grader {
  var grader = Grader(Suite(rounds_down))
  pass_time(edit grader, midnight - 255)
  take_steps(edit grader, steps, watch)
  grader
}

pub fn take_steps(edit grader: Grader, steps: [Step], watch: fn(Grader)) {
  programs = [correct, rounds_down, has_no_cap]
  for step in steps {
    match step {
      :submit(student, program, extra) => for _ in 0..=extra * 4 {
        try_to_submit(edit grader, student, programs[program])
        watch(grader)
      }
      :crowd(size, seconds_apart) => for other in 3..9 + size * 6 {
        try_to_submit(edit grader, other, correct)
        watch(grader)
        watch_time(edit grader, seconds_apart, watch)
      }
      :wait(seconds) => watch_time(edit grader, seconds, watch)
      :skip(student, from_end) =>
        _ = grader.skip(student, max(0, grader.folders[student].attempts.size - 1 - from_end))
      :replace(test, program) => _ = grader.replace_test(test, programs[program].answer(test))
      :flip(which) => {
        test = flipped_tests[which]
        other = programs.first_where(it => it.answer(test) != grader.suite.current(test).expected)
          else panic("the programs differ in this test")
        expect grader.replace_test(test, other.answer(test))
      }
      :set_policy(is_fair, skips_superseded, rerun_share, limited) => {
        reuses_results = grader.policy.reuses_results
        var policy = Policy { is_fair, skips_superseded, reuses_results, rerun_share }
        if limited is some(student) { policy.is_limited[student] = true }
        grader.set_policy(policy)
      }
      :limit(student, is_limited) => set_limit(edit grader, student, is_limited)
      :give_credit(which, coverage) => _ = grader.give_credit(flipped_tests[which], coverage)
      :reuse(reuses_results) => grader.set_policy(Policy { ..grader.policy, reuses_results })
    }

    watch(grader)
    expect grader.queue().is_empty() or grader.machines.all(it => it is not none)
  }
}

// The same, and then the machines finish their work.
pub fn watch_to_the_end(steps: [Step], watch: fn(Grader)) -> Grader {
  var grader = watch_steps(steps, watch)
  while not grader.is_idle() { watch_time(edit grader, 1, watch) }
  grader
}

// A long run across midnight, in which tests are replaced again and again, often while they're
// being rerun. A generated list of steps is seldom long enough for that.
pub fn storm(seed: u32) -> List<Step> {
  var rng = random.new(seed), steps = List<Step>()
  for _ in 0..40 {
    (a, b) = (rng.below(3), rng.below(3))
    steps.push(match rng.below(20) {
      0..=5 => :submit(a, b, 0)
      6 => :submit(a, b, 1)
      7 => :crowd(0, b)
      8..=14 => :flip(a)
      15 => :skip(a, b)
      16 | 17 => :set_policy(a > 0, b == 0, rng.below(6), Few.of(rng.below(5)))
      else => :wait(60)
    })

    if rng.chance(0.25) { steps.push(:give_credit(a, Coverage.all[rng.below(3)])) }
    steps.push(:wait(u8(rng.below(15))))
  }

  steps
}

// A storm's replacements, choices of credit and waits, with nothing submitted.
pub fn replacements_and_choices(seed: u32) -> List<Step> {
  storm(seed).filter(it => it is :flip(_) | :give_credit(_, _) | :wait(_))
}

// A storm across midnight, and then another once submissions have closed.
pub fn two_storms(seed: u32) -> List<Step> {
  quiet = List.filled<Step>(8, :wait(255))
  storm(seed) + quiet + replacements_and_choices(seed +% 1)
}

// About half an hour in which the machines are seldom free, so that holds end while there's a line.
// Everything happens on the half minute, which makes for ties.
pub fn siege(seed: u32) -> List<Step> {
  var rng = random.new(seed), steps = List<Step>()
  for _ in 0..rng.between(30, 80) {
    (a, b) = (rng.below(3), rng.below(3))
    steps.push(match rng.below(24) {
      0..=7 => :submit(a, b, 0)
      8 => :submit(a, b, 1)
      9..=13 => :crowd(2, 0)
      14..=19 => :limit(a, true)
      20 => :limit(a, b > 0)
      21 => :flip(a)
      22 => :skip(a, b)
      else => :set_policy(rng.chance(0.5), b == 0, rng.below(6), a)
    })

    steps.push(:wait(u8(30 * rng.below(3))))
  }

  steps
}

// The same steps, with results reused for about half of the first three students' submissions, and
// more skips by hand. The crowds always send the same code, so they'd form no line if theirs were.
pub fn with_reuse(steps: [Step], seed: u32) -> List<Step> {
  var rng = random.stream(seed, 1), mixed = List<Step>()
  for step in steps {
    :submit(student, _, _) = step else {
      mixed.push(step)
      continue
    }

    mixed.extend([:reuse(rng.chance(0.5)), step, :reuse(false)])
    if rng.chance(0.5) { mixed.push(:skip(student, 1 + rng.below(2))) }
  }

  mixed
}

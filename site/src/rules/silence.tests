import ./deadline { minute }
import ./queue { Policy }
import ./suite { Suite }
import ./testing/samples { correct, folder_of, run }
import ./testing/scenes { ann }
import ./testing/scripts { crowded, play }
import ./testing/steps { siege, storm, watch_to_the_end }
import ./testing/stopwatch { Stopwatch }

expect longest_silence([Folder()]) == 0

test "a silence counts from the last result, even if the attempt was sent before it" {
  folders = play(crowded, policy: Policy { is_fair: each(true, false) }).folders
  expect longest_silence(folders) == 21 * minute
  expect longest_silence(folders[..ann]) == 20 * minute
}

test "neither a skip nor a correction ends a silence" {
  var folder = folder_of([0, 100, 300].map(at => (at, correct)))
  run(edit folder, 0, Suite(correct), 60)
  folder.report(0, 105)
  expect folder.skip(1, 300)
  run(edit folder, 2, Suite(correct), 400)
  expect longest_silence([folder]) == 300
}

test "a newer attempt's result ends a silence, while an older one is still running" {
  var folder = folder_of([0, 5].map(at => (at, correct)))
  run(edit folder, 1, Suite(correct), 65)
  run(edit folder, 0, Suite(correct), 70)
  expect longest_silence([folder]) == 65
}

test "a reused result ends a silence, and so does a skip that leaves nothing waiting" {
  (skipped_at, longest) = each((300, 200), (550, 250))
  var folder = folder_of([0, 100].map(at => (at, correct)))
  run(edit folder, 0, Suite(correct), 60)
  folder.reuse(300, 0)
  expect folder.skip(1, skipped_at)
  folder.submit(2000, correct)
  run(edit folder, 3, Suite(correct), 2060)
  expect longest_silence([folder]) == longest
}

test "the longest silence is what a stopwatch makes it" (seed: u32, has_limits: Bool) {
  set_time_limit(120s)
  var stopwatch = Stopwatch()
  steps = if has_limits { siege(seed) } else { storm(seed) }
  last = watch_to_the_end(steps, grader => stopwatch.watch(grader))
  expect longest_silence(last.folders) == stopwatch.longest
}

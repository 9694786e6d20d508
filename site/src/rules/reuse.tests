// Generated runs in which some attempts are reused and others wait. The logbook checks each
// arrival against its own record of results.
import ./assignment { Student }
import ./misled { find_misled }
import ./silence { longest_silence }
import ./testing/deserved { deserved_points }
import ./testing/logbook { Line, Logbook, is_out_of_turn }
import ./testing/referee { Referee }
import ./testing/steps { siege, storm, two_storms, watch_to_the_end, with_reuse }
import ./testing/stopwatch { Stopwatch }

const resenders: List<Student> = [0, 1, 2]

test "whatever is reused, each job is needed and starts in its turn, and silences are timed" (
  seed: u32,
  has_limits: Bool,
) {
  set_time_limit(240s)
  var logbook = Logbook(), referee = Referee(), stopwatch = Stopwatch()
  steps = if has_limits { siege(seed) } else { storm(seed) }
  last = watch_to_the_end(with_reuse(steps, seed), grader => {
    logbook.watch(grader)
    referee.watch(grader)
    stopwatch.watch(grader)
    if grader.machines.any(it => it is none) { expect logbook.line(grader) == Line {} }
  })

  expect logbook.starts.first_where(it => it.needed != it.kind or is_out_of_turn(it)) == none
  expect referee.fouls == []
  expect longest_silence(last.folders) == stopwatch.longest
}

test "whatever is reused, the grades, their changes and who was misled are the logbook's" (
  seed: u32,
) {
  set_time_limit(240s)
  var logbook = Logbook()
  last = watch_to_the_end(with_reuse(two_storms(seed), seed), grader => {
    logbook.watch(grader)
    expect grader.changes == logbook.changes
    for student in resenders {
      expect grader.grade(student) == logbook.grade(student, grader.suite, grader.now)
    }
  })

  expect find_misled(last) == logbook.misled(last.suite, sees_all: true)
  for student in resenders {
    expect last.grade(student).points
      == deserved_points(last.folders[student], last.suite, last.credits)
  }
}

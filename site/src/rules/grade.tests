import ./deadline { midnight }
import ./testing/samples { correct, folder_of, has_no_cap, rounds_down, run }

const later = closing + 3600

test "work that's submitted on the stroke of midnight loses nothing by a long queue" {
  var folder = folder_of([(midnight, correct)])
  expect grade(folder, Suite(correct), Credits {}, later)
    == Grade { points: none, status: :waiting }
  run(edit folder, 0, Suite(correct), later)
  expect grade(folder, Suite(correct), Credits {}, later) == Grade { points: 100, status: :final }
}

test "late work counts only if it's better after its penalty" {
  (on_time, points) = each((rounds_down, 85), (has_no_cap, 80))
  var folder = folder_of([(10, correct), (20, on_time), (midnight + 1, correct)])
  for index in 0..3 { run(edit folder, index, Suite(correct), later) }
  expect grade(folder, Suite(correct), Credits {}, later).points == points
}

test "a grade isn't final while the student can still submit" {
  var folder = folder_of([(10, correct)])
  run(edit folder, 0, Suite(correct), 70)
  expect grade(folder, Suite(correct), Credits {}, closing).status == :provisional
  expect grade(Folder(), Suite(correct), Credits {}, later).status == :missing
}

test "a final grade stops being final when a test is replaced, until it's rerun" {
  var suite = Suite(rounds_down), folder = folder_of([(10, rounds_down)])
  run(edit folder, 0, suite, 70)
  expect grade(folder, suite, Credits {}, later) == Grade { points: 100, status: :final }
  _ = suite.replace(:part_hour, 9)
  expect grade(folder, suite, Credits {}, later) == Grade { points: 100, status: :obsolete }
  run(edit folder, 0, suite, later)
  expect grade(folder, suite, Credits {}, later) == Grade { points: 85, status: :final }
}

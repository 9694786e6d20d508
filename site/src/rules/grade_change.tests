import ./deadline { midnight }
import ./grader { Grader }
import ./suite { Suite }
import ./testing/samples { correct, has_no_cap, rounds_down }
import ./testing/scenes { pass_time }
import ./testing/steps { replacements_and_choices, take_steps }

expect count_changed_grades([]) == 0

// Nobody submits meanwhile, since a new attempt moves a grade without a row.
test "the grades that count as changed are those that differ from what they were" (seed: u32) {
  set_time_limit(120s)
  var grader = Grader(Suite(rounds_down))
  programs = [correct, rounds_down, has_no_cap]
  for student in 0..9 {
    grader.submit(student, programs[student / 3])
    grader.submit(student, programs[student % 3])
  }

  pass_time(edit grader, midnight - 255)
  at_first = List.filled_by(9, student => grader.grade(student).points)
  take_steps(edit grader, replacements_and_choices(seed), later => {
    differ = everyone[..9].count(student => later.grade(student).points != at_first[student])
    expect count_changed_grades(later.changes) == differ
  })
}

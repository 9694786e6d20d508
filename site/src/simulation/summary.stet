// How a finished night went. Unlike the grader, this knows what the right answers are.
import ../rules/assignment { Test, everyone }
import ../rules/attempt { Attempt }
import ../rules/folder { Folder }
import ../rules/silence { longest_silence }
import ../rules/suite { Suite }
import ./night { Night }
import ./programs { right_answer, with_bugs }

pub data Summary {
  peak_wait: Int,
  longest_silence: Int,

  // The average, over each student's last on-time attempt.
  deciding_wait: Int,

  // This goes by the points before credit.
  wrong_grades: Int,
  raised_by_credit: Int,
  points_of_credit: Int,
  wrong_tests: List<Test>,
  ended_at: Int,
}

pub fn Summary.of(night: Night) -> Summary {
  grader = night.grader
  waits = grader.folders.filter_map(deciding_wait)
  grades = everyone.map(student => grader.grade(student))
  Summary {
    peak_wait: night.peak_wait(),
    longest_silence: longest_silence(grader.folders),
    deciding_wait: waits.sum() / max(1, waits.size),
    wrong_grades: everyone.count(
      it => grades[it].points_before_credit() != true_points(grader.folders[it])
    ),
    raised_by_credit: grades.count(it => it.credit > 0),
    points_of_credit: grades.sum(it => it.credit),
    wrong_tests: Test.all.filter(test => grader.suite.current(test).expected != right_answer(test)),
    ended_at: night.now(),
  }
}

fn deciding_wait(folder: Folder) -> Int? {
  last = try folder.attempts.last_where(attempt => not attempt.is_late())
  :reported(report) = last.stage else return none
  report.at - last.submitted_at
}

// The grade that faultless tests would give.
fn true_points(folder: Folder) -> Int? {
  var scores = List<Int>()
  for index, attempt in folder.attempts {
    if not folder.is_superseded(index) { scores.push(true_score(attempt)) }
  }

  scores.max()
}

fn true_score(take attempt: Attempt) -> Int {
  faultless = Suite(with_bugs([]))
  for test in Test.all { attempt.record(test, faultless.current(test)) }
  attempt.score()
}

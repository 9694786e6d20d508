// How each status of a grade is named and colored. The colors are style.css's `grade-` classes.
import ../rules/grade { Grade, Status }

pub table status_label(status: Status) -> Str {
  :missing        => "Nothing yet"
  :waiting        => "Waiting"
  :obsolete       => "Needs a rerun"
  :awaiting_audit => "Awaiting audit"
  :provisional    => "Provisional"
  :final          => "Final"
}

pub fn describe_grade(grade: Grade) -> Text {
  points = grade.points else return status_label(grade.status)
  "{points} points · {status_label(grade.status)}"
}

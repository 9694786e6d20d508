// Times the silences as they happen. It has to be shown each second, submission and decision.
import ../assignment { Student }
import ../grader { Grader }

pub type Stopwatch {
  pub readonly longest: Int = 0,

  // For each student who is waiting, since when, and how many results they'd had by then.
  waiting: Map<Student, (Int, Int)> = Map(),

  // When a skip left a student with nothing waiting. Their silence ends with that second.
  emptied_at: Map<Student, Int> = Map(),
}

pub fn Stopwatch.new() -> Stopwatch { Stopwatch {} }

pub fn Stopwatch.watch(edit self, grader: Grader) {
  for student, folder in grader.folders {
    if folder.attempts.is_empty() { continue }
    results = folder.attempts.count(it => it.stage is :reported(_))
    is_waiting = folder.attempts.any(it => it.stage is :waiting)
    if @emptied_at.swap_remove(student) is some(at) and at < grader.now {
      _ = @waiting.swap_remove(student)
    }

    if @waiting.get(student) is some((since, earlier_results)) {
      @longest = max(@longest, grader.now - since)
      if not is_waiting { @emptied_at[student] = grader.now }
      if results == earlier_results { continue }
      _ = @waiting.swap_remove(student)
    }

    if is_waiting { @waiting[student] = (grader.now, results) }
  }
}

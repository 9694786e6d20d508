// Judges fair turns by watching the machines. It knows nothing of the queue's order, or of the
// grader's own record of turns.
import ../assignment { Student, class_size }
import ../grader { Grader }

pub data Foul { at: Int, served_twice: Student, kept_waiting: Student }

pub type Referee {
  pub readonly fouls: List<Foul> = [],
  pub readonly turns: Set<(Student, Size)> = Set(),
  last_turn_at: Map<Student, Int> = Map(),

  // For each student who is owed a turn, those who have had one meanwhile.
  passed_by: Map<Student, Set<Student>> = Map(),
}

pub fn Referee.new() -> Referee { Referee {} }

// Call this each second, and after each decision. Free machines take jobs in their own order.
pub fn Referee.watch(edit self, grader: Grader) {
  for machine in grader.machines {
    job = machine?.job else continue
    if job.kind != :first_run or @turns.has((job.student, job.index)) { continue }
    @turns.add((job.student, job.index))
    @last_turn_at[job.student] = grader.now
    _ = @passed_by.swap_remove(job.student)
    for kept_waiting, edit others in @passed_by {
      if others.has(job.student) {
        @fouls.push(Foul { at: grader.now, served_twice: job.student, kept_waiting })
      }

      others.add(job.student)
    }
  }

  for student in 0..class_size {
    if not @is_owed_a_turn(grader, student) {
      _ = @passed_by.swap_remove(student)
    } else if not @passed_by.has(student) {
      @passed_by[student] = Set()
    }
  }
}

fn Referee.is_owed_a_turn(self, grader: Grader, student: Student) -> Bool {
  is_held = grader.policy.is_limited[student]
    and @last_turn_at.get(student) is some(at)
    and grader.now - at < 900
  if not grader.policy.is_fair or is_held { return false }
  for index, attempt in grader.folders[student].attempts {
    if attempt.stage is :waiting and not grader.is_running(student, index) { return true }
  }

  false
}

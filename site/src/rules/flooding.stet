// Who is submitting far more often than the rest.
import ./assignment { Student, everyone }
import ./deadline { closing, minute }
import ./folder { Folder }
import ./grader { Grader }

pub const flood_size = 6
pub const flood_window = 30 * minute

pub fn is_flooding(folder: Folder, now: Int) -> Bool {
  now <= closing and folder.attempts.count(it => it.submitted_at > now - flood_window) >= flood_size
}

pub fn unlimited_flooders(grader: Grader) -> List<Student> {
  everyone.filter(student => {
    is_flooding(grader.folders[student], grader.now) and not grader.policy.is_limited[student]
  })
}

// Programs and steps that the rules' tests share.
import ../assignment { Program }
import ../folder { Folder }
import ../suite { Suite }

pub const correct = Program { answers: [0, 0, 3, 6, 9, 20, 23, 140] }

// This one is wrong only in part_hour, which is worth 15 points.
pub const rounds_down = Program { answers: [0, 0, 3, 6, 6, 20, 23, 140] }

// This one is wrong only in overnight, which is worth 15 points too.
pub const wrong_overnight = Program { answers: [0, 0, 3, 6, 9, 20, 20, 140] }

// This one is wrong in the last three tests, which are worth 40 points.
pub const has_no_cap = Program { answers: [0, 0, 3, 6, 9, 30, 75, 504] }

pub fn folder_of(submissions: [(Int, Program)]) -> Folder {
  var folder = Folder()
  for (at, program) in submissions { folder.submit(at, program) }
  folder
}

// Does for one attempt what a machine would.
pub fn run(edit folder: Folder, index: Size, suite: Suite, now: Int) {
  while folder.attempts[index].next_test(suite) is some(test) {
    folder.record(index, test, suite.current(test))
  }

  folder.report(index, now)
}

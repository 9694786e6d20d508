// Which dialog is open. The clock holds still while one is, so that it can be read.
import widgets/dialog
import ./rules/assignment { Student, Test }
import ./rules/credit { Coverage }

pub type Subject = student(Student) | test(Test) | credit(Test, Coverage) | help | question

pub var subject: Subject? = none

pub fn open(chosen: Subject) { @subject = chosen }

pub fn close() { @subject = none }

// Asks a yes-or-no question, and waits for the answer.
pub fn ask(title: Str, detail: Str, accept: Str) -> Bool {
  open(:question)
  is_accepted = await dialog.confirm(title, detail: detail, accept: accept)
  close()
  is_accepted
}

// Which dialog is open. The clock holds still while one is, so that it can be read.
import ./rules/assignment { Student, Test }
import ./rules/credit { Coverage }

pub type Subject = student(Student) | test(Test) | credit(Test, Coverage) | help

pub var subject: Subject? = none

pub fn open(chosen: Subject) { @subject = chosen }

pub fn close() { @subject = none }

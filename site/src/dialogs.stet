// Which dialog is open. The clock holds still while one is, so that it can be read.
import ./rules/assignment { Student, Test }

pub type Subject = student(Student) | test(Test) | help

pub var subject: Subject? = none

pub fn open(chosen: Subject) { @subject = chosen }

pub fn close() { @subject = none }

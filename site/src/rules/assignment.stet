// The assignment is a function that works out a parking fee, and eight tests grade it.
import json { Json }

pub const handout =
  "A stay of up to 15 minutes is free. A longer one costs $3 for each hour or part of an hour, "
    + "but no more than $20 for each 24 hours."

pub const class_size = 300
pub const test_count = 8

pub type Student = Int where 0 <= it < class_size

pub const everyone = List.filled_by<Student>(class_size, student => student)

// Each test calls `fee(stay)`, is worth `points`, and keeps a machine busy for `seconds`.
pub table Test | stay: Int | points: u8 | seconds: u8 {
  quick_stop   | 5         | 10         | 5
  free_limit   | 15        | 10         | 5
  first_hour   | 16        | 10         | 5
  exact_hours  | 120       | 15         | 10
  part_hour    | 121       | 15         | 10
  daily_cap    | 600       | 10         | 5
  overnight    | 1500      | 15         | 10
  whole_week   | 10_080    | 15         | 10
}

pub Test is Json

pub const full_run_seconds = Test.all.sum(test => Int(test.seconds))

// All that matters about a program is what it answers in each test.
pub data Program { answers: [Int; test_count] }

pub fn Program.answer(self, test: Test) -> Int { @answers[Int(test)] }

expect Test.all.size == test_count
expect Test.all.sum(test => Int(test.points)) == 100
expect full_run_seconds == 60

// What the assistant can change: the policy, a test, and who gets credit.
part of grader

pub fn Grader.set_policy(edit self, take policy: Policy) {
  // A limit never moves back a student whom it doesn't hold, or gives a turn to anyone.
  claim every student: Student {
    keeps_turn((old @turns).last[student], @turns.last[student], @now)
  }

  @policy = policy
  for student in 0..class_size { @turns.set_limit(student, @policy.is_limited[student], @now) }
  if not @policy.skips_superseded { return }
  for student in 0..class_size { @skip_superseded(student) }
}

pub fn Grader.replace_test(edit self, test: Test, expected: Int) -> Bool {
  // The other tests and all the stored results stay as they were, so no other result is obsolete.
  claim @suite.current(test).expected == expected
  claim every other: Test {
    other == test or @suite.current(other) == (old @suite).current(other)
  }

  claim identical(@folders, old @folders)

  if not @suite.replace(test, expected) { return false }
  @fill_machines()
  true
}

// Returns false, and does nothing, if the test was never replaced or that's the choice already.
pub fn Grader.give_credit(edit self, test: Test, coverage: Coverage) -> Bool {
  claim result == (@suite.current(test).number > 1 and coverage != (old @credits).of(test))
  claim if result { @credits.of(test) == coverage } else { identical(self, old self) }
  claim every other: Test {
    other == test or @credits.of(other) == (old @credits).of(other)
  }

  // No result, report, time of submission, turn or job is touched.
  claim identical(self, Grader { ..old self, credits: @credits, changes: @changes })

  // Each grade that moves gets a row, with its points before and after, and no other does.
  claim every row in @changes[old @changes.size..] {
    row.cause == :choice
      and row.test == test
      and row.at == @now
      and row.before != row.after
      and (old self).grade(row.student).points == row.before
      and @grade(row.student).points == row.after
  }

  claim every student: Student {
    if (old self).grade(student).points is some(before)
        and @grade(student).points is some(after)
        and before != after {
      any row in @changes[old @changes.size..] { row.student == student }
    }
  }

  if not @suite.was_replaced(test) or @credits.of(test) == coverage { return false }
  earlier = everyone.map(student => @grade(student).points)
  @credits.coverages[Int(test)] = coverage
  moves = everyone.filter_map(student => @change_since(earlier[student], student, test, :choice))
  prove every student: Student { everyone[student] == student }
  prove every student: Student {
    if @change_since(earlier[student], student, test, :choice) is some(row) { moves.has(row) }
  }

  @changes.extend(moves)
  true
}

spec fn keeps_turn(before: Turn, after: Turn, now: Int) -> Bool {
  after.at == before.at
    and after.number == before.number
    and (before.has_hold or not after.has_hold or now < after.at + 900)
}

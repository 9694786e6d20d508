// The version of each test that's in force.
import ./assignment { Program, Test, test_count }

pub data Version { number: Int, expected: Int }

pub type Suite { pub readonly versions: [Version; test_count] }
  claim every test: Test { @current(test).number >= 1 }

// The first version of each test expects what the staff's own program answers.
pub fn Suite.new(reference: Program) -> Suite {
  var versions = [Version { number: 1, expected: 0 }; test_count]
  for test in Test.all { versions[Int(test)].expected = reference.answer(test) }
  Suite { versions }
}

pub fn Suite.current(self, test: Test) -> Version { @versions[Int(test)] }

pub fn Suite.was_replaced(self, test: Test) -> Bool { @current(test).number > 1 }

// A replacement that changes nothing is refused, since it would cause reruns for no reason.
pub fn Suite.replace(edit self, test: Test, expected: Int) -> Bool {
  claim result == (expected != old @current(test).expected)
  claim @current(test).expected == expected
  claim @current(test).number == old @current(test).number + if result { 1 } else { 0 }
  claim every other: Test {
    other == test or @current(other) == (old self).current(other)
  }

  edit version = @versions[Int(test)]
  if version.expected == expected { return false }
  version = Version { number: version.number + 1, expected }
  true
}

import ./programs { with_bugs }

fn report_on(program: Program, suite: Suite, at: Int) -> Report {
  var passed = [false; 8]
  for test in Test.all {
    passed[Int(test)] = program.answer(test) == suite.current(test).expected
  }

  Report { at, passed }
}

test "a student disputes only the faulty test, and stops by closing time" (seed: u16, wait: u8) {
  suite = Suite(with_bugs([:part_hour]))
  var person = Person(random.new(seed))
  while person.next_submission is some(now) {
    expect now <= closing
    graded = person.submit(now, false)
    disputed = person.hear(report_on(graded, suite, now + wait), graded, suite)
    expect disputed.is_empty() or (disputed == [:part_hour] and graded.answer(:part_hour) == 9)
    expect (person.next_submission else closing + 1) > now
  }
}

test "revising fixes bugs, but a faulty test leads some to break working code" {
  suite = Suite(with_bugs([:part_hour]))
  var fixed = 0, broken = 0
  for seed in 0..100 {
    var person = Person(random.new(seed))
    graded = copy person.program
    _ = person.hear(report_on(graded, suite, hour), graded, suite)
    if graded.answer(:overnight) != 23 and person.program.answer(:overnight) == 23 { fixed += 1 }
    if graded.answer(:part_hour) == 9 and person.program.answer(:part_hour) == 6 { broken += 1 }
  }

  expect fixed >= 5 and broken >= 5
}

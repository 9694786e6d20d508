// What a choice of credit would do at once, worked out before anything is changed.
import ./assignment { Test }
import ./credit { Coverage, Credits }
import ./grade { grade }
import ./grader { Grader }

// A choice that covers more students lowers no grade, and one that covers fewer raises none.
pub data Effect { risen: Int = 0, fallen: Int = 0, points_moved: Int = 0, awaiting_audit: Int = 0 }

pub fn Effect.of(grader: Grader, test: Test, coverage: Coverage) -> Effect {
  var credits = copy grader.credits
  credits.coverages[Int(test)] = coverage
  effect_of(grader, credits)
}

// How many grades would rise, if every replaced test gave credit to anyone misled.
pub fn could_rise(grader: Grader) -> Int {
  var credits = copy grader.credits
  for test in Test.all {
    if grader.suite.was_replaced(test) { credits.coverages[Int(test)] = :anyone_misled }
  }

  if credits == grader.credits { 0 } else { effect_of(grader, credits).risen }
}

fn effect_of(grader: Grader, credits: Credits) -> Effect {
  var effect = Effect {}
  for student, folder in grader.folders {
    tried = grade(folder, grader.suite, credits, grader.now)
    gain = tried.credit - grader.grade(student).credit
    if gain > 0 { effect.risen += 1 }
    if gain < 0 { effect.fallen += 1 }
    effect.points_moved += gain.abs()
    if tried.status == :awaiting_audit { effect.awaiting_audit += 1 }
  }

  effect
}

// Why a job stands where it does in line.
import ../rules/assignment { Student }
import ../rules/grader { Grader }
import ../rules/plan { Slot }
import ./wording { exact_clock }

// This is none unless the student is held.
pub fn describe_hold(student: Student, grader: Grader) -> Text? {
  turn = grader.turns.last[student]
  if not turn.is_holding(grader.now) { return none }
  "Held until {exact_clock(try turn.hold_end())}."
}

// The queue is shown in the planned order, so this gives the place that a job will start from. For
// a student's later attempts, that may rest on a turn or a hold that's still to come.
pub fn explain_place(slot: Slot, grader: Grader) -> Text {
  var sentences = List<Text>()
  starts_held = slot.job.kind == :first_run and slot.last_turn.is_holding(slot.starts_at)
  if describe_hold(slot.job.student, grader) is some(hold) {
    sentences.push(hold)
    if slot.job.kind != :first_run { sentences.push("That doesn't delay a rerun.") }
  } else if starts_held {
    sentences.push("Will be held by a turn at {exact_clock(slot.last_turn.at)}.")
  }

  (since, reason) = grader.policy.place(slot.job, slot.last_turn, slot.starts_at)
  is_turn_to_come = slot.last_turn != grader.turns.last[slot.job.student]
  why = match reason {
    :submission => return sentences.join(" ")
    :skip => "when a skipped attempt was sent"
    :turn if is_turn_to_come => "a turn that's still to come"
    :turn => "their last turn"
    :hold if is_turn_to_come => "when a later hold ends"
    :hold if since > grader.now => "when the hold ends"
    :hold => "when the hold ended"
  }

  place = if starts_held { "Place among held work" } else { "Place" }
  sentences.push("{place} counts from {exact_clock(since)}, {why}.")
  sentences.join(" ")
}

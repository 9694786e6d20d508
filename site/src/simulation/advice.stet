// What most deserves the assistant's attention.
import ../rules/assignment { Test }
import ../rules/deadline { hour, is_late, midnight, minute }
import ../rules/plan { Plan }
import ./night { Night, shift_start }

// Complaints pile up on the forum all evening, but nobody points them out until 11 pm.
pub const discovery = 3 * hour

pub type Advice =
  | welcome
  | review(test: Test, disputes: Int)
  | regrading(left: Int, until: Int)
  | skip(superseded: Int)
  | limit
  | past_deadline(on_time: Int)
  | see_fallout
  | carry_on

pub fn disputed_test(night: Night) -> Test? {
  Test.all.first_where(test => {
    is_watched = night.now() >= discovery or night.grader.suite.was_replaced(test)
    is_watched and night.disputes(test).size >= 3
  })
}

pub fn advise(night: Night, plan: Plan, flooders: Int) -> Advice {
  if night.now() == shift_start and night.decisions.is_empty() { return :welcome }
  if disputed_test(night) is some(test) { return :review(test, night.disputes(test).size) }
  if plan.end_of(:regrade) is some(until) { return :regrading(plan.count(:regrade), until) }

  waiting = plan.waiting_attempts()
  superseded = waiting.count(job => job.is_superseded)
  if superseded >= 5 { return :skip(superseded) }
  if night.now() > midnight {
    on_time = waiting.count(job => not is_late(job.submitted_at))
    if on_time > 0 { return :past_deadline(on_time) }
  } else if flooders >= 3 and plan.newcomer_wait >= 3 * minute {
    return :limit
  }

  if night.grader.changes.is_empty() { :carry_on } else { :see_fallout }
}

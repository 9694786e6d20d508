import ./night { Decision }

test "after midnight, the advice counts only the attempts that were on time" {
  set_time_limit(120s)
  decisions = [
    Decision { at: shift_start, choice: :skip_superseded(true) },
    Decision { at: shift_start, choice: :replace(:part_hour, 9) },
  ]

  night = Night.replay(5, decisions, midnight + 5 * minute)
  jobs = night.grader.queue().filter(job => job.kind == :first_run)
  on_time = jobs.count(job => job.submitted_at <= 14_400)
  expect 0 < on_time < jobs.size
  expect advise(night, Plan.of(night.grader), 9) == :past_deadline(on_time)
}

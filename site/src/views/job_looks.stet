// How each sort of job is named and colored. The colors are style.css's `look-` classes.
import ../rules/queue { Job, Policy }
import ../rules/turns { hold_length }
import ./wording { span }

pub table Look | label: Str       | meaning: Text {
  newest       | "Newest attempt" | "A student's latest on-time work, or their latest late work."
  superseded   | "Superseded"     | "Its student has sent a newer one, so it can be skipped."
  limited      | "Limited"        | "Held back for {span(hold_length)} after each of its student's turns."
  regrade      | "Regrade"        | "A replaced test, rerun on an attempt that counts."
  audit        | "Audit"          | "A rerun of an older attempt, to see if its report misled and earns credit."
}

pub fn look_of(job: Job, policy: Policy) -> Look {
  match job.kind {
    :regrade => :regrade
    :audit => :audit
    :first_run if policy.is_limited[job.student] => :limited
    :first_run if job.is_superseded => :superseded
    :first_run => :newest
  }
}

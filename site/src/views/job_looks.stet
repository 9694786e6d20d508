// How each sort of job is named and colored. The colors are style.css's `look-` classes.
import ../rules/queue { Job, Policy }

pub table Look | label: Str {
  newest       | "Newest attempt"
  superseded   | "Superseded"
  limited      | "Limited"
  regrade      | "Regrade"
  audit        | "Audit"
}

pub fn look_of(job: Job, policy: Policy) -> Look {
  match job.kind {
    :regrade => :regrade
    :audit => :audit
    :first_run if policy.is_limited[job.student] => :limited
    :first_run if job.is_superseded => :superseded
    :first_run => :newest
  }
}

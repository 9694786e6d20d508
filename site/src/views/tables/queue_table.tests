import test_tabs { css }
import ../console { night_after, open_after, open_records, row_of, text_of }
import ../wording { span }

with test_tabs

test "the queue's first row is the job that runs next, and only superseded rows can be skipped" {
  set_time_limit(120s)
  tab = open_after(20)
  open_records(tab, "Queue")
  var grader = night_after(20).grader
  jobs = grader.queue()
  while grader.queue().size == jobs.size { _ = grader.tick() }
  next = jobs.first_where(job => grader.is_running(job.student, job.index)) else panic("one began")
  expect row_of(tab, 1).starts_with("{name_of(next.student)} | {next.index + 1} | ")
  expect row_of(tab, 1).contains("{exact_clock(next.submitted_at)} | 1 | {clock(grader.now + 60)}")

  hers = jobs.filter(job => name_of(job.student) == "Maya Petrov")
  tab.type(css("#records input[type=search]"), "Maya Petrov")
  expect tab.count(css("#records tbody tr")) == hers.size
  expect tab.count(css("#records button", text: "Skip")) == hers.size - 1
  tab.click("Skip attempt {hers[0].index + 1} by Maya Petrov")
  expect row_of(tab, 1).starts_with("Maya Petrov | {hers[1].index + 1} | Superseded")
  expect row_of(tab, hers.size - 1).contains("Newest attempt")
  expect text_of(tab, "#queued .value") == "{jobs.size - 1}"
}

test "a skipped row's place goes to the next attempt, which shows its own time of submission" {
  set_time_limit(120s)
  tab = open_after(20)
  grader = night_after(20).grader
  oldest = copy grader.queue().min_by(job => job.submitted_at) else panic("there's a queue")
  name = name_of(oldest.student)
  open_records(tab, "Queue")
  tab.type(css("#records input[type=search]"), name)
  cells = css("#records tbody tr:nth-child(1) > *")
  place_and_due = tab.texts(cells)[4..6]

  tab.click("Skip attempt {oldest.index + 1} by {name}")
  next = grader.folders[oldest.student].attempts[oldest.index + 1]
  expect tab.texts(cells)[..2] == [name, "{oldest.index + 2}"]
  expect tab.texts(cells)[3] == exact_clock(next.submitted_at)
  expect tab.texts(cells)[4..6] == place_and_due
  expect text_of(tab, "#oldest dd") == "{span(grader.now - oldest.submitted_at)} | {name}"
}

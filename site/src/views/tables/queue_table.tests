import test_tabs { css }
import ../../rules/plan { Plan }
import ../../rules/testing/scenes { ann }
import ../../rules/testing/scripts { crowded, play }
import ../console {
  night_after, open_after, open_records, row_of, search, skip_limit_and_mend, text_of,
}
import ../wording { span }

with test_tabs

test "the queue's first row is the job that runs next, and only superseded rows can be skipped" {
  set_time_limit(120s)
  tab = open_after(20)
  open_records(tab, "Queue")
  var grader = night_after(20).grader
  jobs = grader.queue()
  while grader.queue().size == jobs.size { _ = grader.tick() }
  next = jobs.first_where(job => grader.is_running(job.student, job.index)) else panic("one began")
  expect row_of(tab, 1).starts_with("{name_of(next.student)} | {next.index + 1} | ")
  expect row_of(tab, 1).contains("{exact_clock(next.submitted_at)} | 1 | {clock(grader.now + 60)}")

  hers = jobs.filter(job => name_of(job.student) == "Maya Petrov")
  search(tab, "Maya Petrov")
  expect tab.count(css("#records tbody tr")) == hers.size
  expect tab.count(css("#records button", text: "Skip")) == hers.size - 1
  tab.click("Skip attempt {hers[0].index + 1} by Maya Petrov")
  expect row_of(tab, 1).starts_with("Maya Petrov | {hers[1].index + 1} | Superseded")
  expect row_of(tab, hers.size - 1).contains("Newest attempt")
  expect text_of(tab, "#queued .value") == "{jobs.size - 1}"
}

test "a skipped row's place goes to the next attempt, which shows its own time of submission" {
  set_time_limit(120s)
  tab = open_after(20)
  grader = night_after(20).grader
  oldest = copy grader.queue().min_by(job => job.submitted_at) else panic("there's a queue")
  name = name_of(oldest.student)
  open_records(tab, "Queue")
  search(tab, name)
  cells = css("#records tbody tr:nth-child(1) > *")
  place_and_due = tab.texts(cells)[4..6]

  tab.click("Skip attempt {oldest.index + 1} by {name}")
  next = grader.folders[oldest.student].attempts[oldest.index + 1]
  expect tab.texts(cells)[..2] == [name, "{oldest.index + 2}"]
  expect tab.texts(cells)[3] == exact_clock(next.submitted_at)
  expect tab.texts(cells)[4..6] == place_and_due
  expect text_of(tab, "#oldest dd") == "{span(grader.now - oldest.submitted_at)} | {name}"
}

test "a row says when a hold ends, and then that its place counts from there" {
  (minutes, why) = each(
    (10, "Held until 10:15:00 pm. Place counts from 10:15:00 pm, when the hold ends."),
    (16, "Place counts from 10:15:00 pm, when the hold ended."),
  )

  grader = play(crowded, minutes: minutes)
  slot = Plan.of(grader).slot_of(ann, 1) else panic("she's waiting")
  row = row_for(1, slot, grader)
  expect explain_place(slot, grader) == why and exact_clock(row.submitted_at) == "10:00:30 pm"

  // At 10:10, the six who will go ahead of her haven't submitted.
  expect clock(row.ends_at) == if minutes == 10 { "10:21 pm" } else { "10:22 pm" }
}

test "at 11:50 the queue is out of order by submission, but in order by what its rows say" {
  set_time_limit(120s)
  tab = open_after(80, decisions: skip_limit_and_mend())
  open_records(tab, "Queue")
  var submitted = List<Text>(), places = List<Text>(), reasons = Set<Text>()

  // The first 120 rows are all new work, and their times are all 11-something, so sort as text.
  for _ in 0..12 {
    times = tab.texts(css("#records tbody tr > :nth-child(4)"))
    for i, why in tab.texts(css("#records tbody tr > :nth-child(7)")) {
      (since, reason) = (why.cut_text("counts from ").1 else times[i]).cut_text(", ")
      submitted.push(times[i])
      places.push(since)
      reasons.add(reason else "")
    }

    tab.click("Next page")
  }

  expect submitted != submitted.sorted() and places == places.sorted() and places.size == 120
  expect reasons.has("when a skipped attempt was sent.") and reasons.has("when the hold ended.")
}

test "a held student's rows and sheet say when the hold ends, until the limit is lifted" {
  set_time_limit(120s)
  tab = open_after(20)
  grader = night_after(20).grader
  waiting = grader.queue().map(job => job.student)
  run = copy grader.machines.filter_map(it => it).first_where(it => waiting.has(it.job.student))
    else panic("someone on a machine has more to run")
  hold = "Held until {exact_clock(run.started_at + 900)}."
  open_records(tab, "Queue")
  search(tab, name_of(run.job.student))
  for is_limited in [true, false] {
    tab.click(css("#records tbody tr:nth-child(1) .link"))
    tab.click("Limit this student")
    expect text_of(tab, "#hold") == if is_limited { hold } else { "" }
    tab.click("Close")
    expect tab.texts(css("#records td .hint")).count(it => it.starts_with(hold))
      == if is_limited { waiting.count(it => it == run.job.student) } else { 0 }
  }
}

import test_tabs { css }
import ./console { night_after, open_after, text_of }

with test_tabs

test "each machine shows whose work it has, and its lane shows who really comes next" {
  set_time_limit(120s)
  tab = open_after(30)
  var grader = night_after(30).grader
  owners = grader.machines.filter_map(it => it?.job.student)
  expect tab.texts(css(".owner")) == owners.map(student => name_of(student))

  // Each of these jobs takes a minute, so a look every minute sees them all.
  var seen = List<Text>()
  for _ in 0..15 {
    for _ in 0..60 { _ = grader.tick() }
    seen.push(initials_of(grader.machines[0]?.job.student else 0))
  }

  expect tab.texts(css(".lane:nth-child(2) .block"))[1..] == seen
  expect (tab.attribute(css(".lane:nth-child(2) .belt"), "style") else "").contains("-1200%")
  unstarted = grader.queue().size
  while not grader.is_idle() { _ = grader.tick() }
  expect text_of(tab, "#backlog")
    == "{unstarted} more jobs are planned after these. "
      + "If nothing else comes in, the machines finish at {clock(grader.now)}."
}

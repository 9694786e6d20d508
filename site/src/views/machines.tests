import test_tabs { css }
import ../rules/assignment { everyone }
import ../rules/queue { Job }
import ../rules/testing/scenes { run_until_idle }
import ./console { night_after, open_after, replace_test, text_of }

with test_tabs

test "each machine shows whose work it has, and its lane shows who really comes next" {
  set_time_limit(120s)
  tab = open_after(30)
  var grader = night_after(30).grader
  owners = grader.machines.filter_map(it => it?.job.student)
  expect tab.texts(css(".owner")) == owners.map(student => name_of(student))

  // Each of these jobs takes a minute, so a look every minute sees them all.
  var seen = List<Text>()
  for _ in 0..15 {
    for _ in 0..60 { _ = grader.tick() }
    seen.push(initials_of(grader.machines[0]?.job.student else 0))
  }

  expect tab.texts(css(".lane:nth-child(2) .block"))[1..] == seen
  expect (tab.attribute(css(".lane:nth-child(2) .belt"), "style") else "").contains("-1200%")
  unstarted = grader.queue().size
  run_until_idle(edit grader)
  expect text_of(tab, "#backlog")
    == "{unstarted} more jobs are planned after these. "
      + "If nothing else comes in, the machines finish at {clock(grader.now)}."
}

test "regrades are drawn to scale among the new work, and end when the page says" {
  set_time_limit(120s)
  tab = open_after(0)
  var grader = night_after(0).grader
  _ = grader.replace_test(:part_hour, 9)
  regrades = everyone.count(student => grader.grade(student).status == :obsolete)
  while everyone.any(student => grader.grade(student).status == :obsolete) { _ = grader.tick() }

  replace_test(tab, "part_hour", 9)
  expect text_of(tab, ".briefing b") == "{regrades} regrades to go, ending at {clock(grader.now)}."
  expect tab.count(css(".block.look-regrade")) == regrades

  // A lane is 15 minutes long, and each of these takes 10 seconds.
  lane = tab.bounding_box(css(".lane:nth-child(2)"))
  for block in tab.bounding_boxes(css(".block.look-regrade")) {
    expect (block.width - lane.width / 90.0).abs() < 0.1
    expect lane.x < block.x < lane.x + lane.width
  }
}

test "an attempt that's superseded while it's on a machine is no longer called the newest" {
  set_time_limit(120s)
  var night = night_after(0), overtaken: Job? = none
  while overtaken is none {
    night.run_until(night.now() + 1)
    overtaken = night.grader.machines.filter_map(it => it?.job).first_where(job => {
      night.grader.folders[job.student].attempts.get(job.index + 1)?.submitted_at == night.now()
    })
  }

  job = overtaken else panic("the loop has ended")
  tab = open_after(0)
  tab.store(:session, "night", `{"now":` + "{night.now()}" + `}`)
  tab.reload()
  whose = "{name_of(job.student)}, attempt {job.index + 1} · "
  expect tab.attribute(css(".block[data-tip^='{whose}']"), "data-tip") == "{whose}Superseded"
}

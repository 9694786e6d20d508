# Deadline Night

Deadline Night is a console over an automatic grader, on the night that an assignment is due. It shows how a few machines can be shared fairly, and how a faulty test can be put right by rerunning only what it affected.

You're the teaching assistant. Three hundred made-up students share six machines, submit faster as midnight nears, and revise when they see their results. One of the eight tests is wrong. Your job is to keep the waits short and the grades right.

It's a web page with no server, written in Stet. Stet's pages are experimental, and this one has only been tried in Chromium.

## Getting through a night

You need Stet, and Node 22.15 or later. Run this in the project's folder, and open http://127.0.0.1:8080 in a new tab.

    stet run --watch

The line at the top always suggests a next step. The same decisions always give the same night, so you'll see just what's quoted here.

1. It's 10:30 pm, and the line says "You're tonight's teaching assistant." Press L, or the button **Forward 10 minutes** to the right of Play.
2. At 10:40 pm it says "18 attempts in the queue are superseded." Press **Start skipping**.
3. It says "12 students are flooding the queue." Press **Limit the flood**, and then press L twice.
4. At 11:00 pm it says "68 students say that part_hour is wrong." Press **Review the test**, and type 9 as the cost of 121 minutes. The preview says "631 stored results would be obsolete". Press **Replace and rerun**.
5. The line says "127 regrades to go, ending at 11:10 pm." Press **300×** and then **Let them run**, and watch for about half a minute.
6. The clock stops at 12:47 am. The page says "Every grade is final, and right. Get some sleep." Below that is "100 grades changed, and 161 students were misled before the deadline."
7. Press **Choose who gets credit**, and then **Anyone misled**. The preview says "44 grades would rise at once, by 655 points in all." Press **Make this choice**.
8. Open the **Students** tab, and press **Download all grades**. You get grades.csv, which begins like this.

```
Student,Points,Grade,Credit,Credited tests
Ada Okafor,100,Final,0,
Bao Lindqvist,70,Final,0,
Carmen Tanaka,100,Final,15,part_hour
```

Then try it another way. **Your decisions** takes you back to before any of them, or to a new class. You can reuse results, turn fair turns off, or replace any test at any time, rightly or wrongly. The Tests table gives the faulty one away well before 11 pm. The chart's dashed line is the same night with nobody on duty. Click a seat, a block or a name to see that student's sheet. K plays and pauses, J and L go back and forward, and ? explains the page.

## What's proved, and what's only tested

`stet prove` proves the claims for every input, and `stet test` runs the tests, one of which follows the example above. Three main rules are proved of the grader, whatever you decide.

1. **Lateness depends only on when a student submitted.** A submission is stamped with the time that it arrives, and is late just when that's after 12:00:00.
2. **A student's last on-time submission is never skipped,** even if a late one follows it. It stays on the list of work until it has been reported and all its results are current.
3. **A grade is final only when every result behind it is current,** which means that it comes from the version of its test that's in force.

The other rules are below, under their subjects, where each is marked as proved or only tested. Many of them rely on these things, which are **only tested**.

- Your decisions take effect as you made them, and the switches and limits stay as you set them. The proofs go by the settings that the grader has.
- A free machine is given work at once, it starts the job that was picked, and the machines get through all the work.
- What the page draws and the download writes is right, including whose name is beside a grade.
- The students act on their results, and stop submitting at 12:30 am.
- Nothing panics or runs forever, which the owner accepts as only tested. Some indexes and sums are checked as the page runs. So is the order of events: submissions come in order of time and by 12:30 am, a skip never comes before a submission on record, a skipped attempt is never reported, and a correction never comes before the first report. If a check fails, that click or step of the clock is undone, and the page says that something went wrong.

## The rules

Each submission is an *attempt*. An attempt *counts* if it's its student's last on-time one or their last late one, and otherwise it's *superseded*. A result that isn't current is *obsolete*. A *regrade* reruns an attempt that counts, and an *audit* reruns a superseded one. A *turn* is the start of a student's new attempt on a machine, so a rerun isn't one.

### Submissions and grades

Proved:
- A submission is refused just when it comes after 12:30 am. Once taken, it's filed under its own student alone, and nothing removes it or changes its time or its code.
- A grade is final just when submissions have closed, the student has submitted, the attempts that count have been reported with current results, and no rerun could give credit or take it away.
- A final grade is the better of the attempts that count, with 20 points off for late work. Its points, with credit and without, are what running the tests in force afresh would give. So if one of those tests is wrong, a final grade can be wrong too.
- Nothing but replacing a test or changing a choice of credit reopens a final grade, or moves it.
- The rows behind the Students table and the download have each grade's points and credit, and say "Final" just when it is.

Only tested:
- A grade that isn't final yet is worked out in the same way from the stored results, even obsolete ones.

### Skipping and fair turns

Proved:
- An attempt can be skipped just when it's superseded and still in the queue. One that's on a machine isn't in the queue, and a skipped one is never queued.
- A new attempt's wait counts from the first of those that were skipped in a row just before it. A reused attempt doesn't break the row, as long as the student always had one waiting. The attempt keeps its own time of submission, and a rerun's wait counts from that.
- With fair turns on, while a student is waiting and isn't held, nobody else is picked for a second turn before that student gets one. That's so however many of their attempts are skipped or reused, as long as they always have one waiting.

Only tested:
- Turns are recorded rightly, and new work starts in order of its place in line, ties and all.
- A skip, by the switch or by hand, leaves its student's next result when it was, if the newer attempt needs a machine. If nothing else of theirs is waiting by the second of the skip, their place is gone.

### Limits

A limit slows a student down without shutting them out. It works the same with fair turns on or off, and after midnight.

Proved:
- A student is *held* just when they're limited and their last turn was less than 15 minutes ago, even if it came before the limit. A limit that comes later than that leaves their place alone.
- A held attempt is never picked ahead of a regrade, or of new work that isn't held. An audit is never picked ahead of it.
- Once the hold is over, the attempt's place counts from the hold's end, or from its usual place if that's later.

Only tested:
- A held attempt takes a spare machine, and that turn starts the 15 minutes again. Otherwise it's ordinary new work once they're up, so a limited student gets a turn in the end.
- Lifting a limit ends the hold and gives back the usual place. That includes a place taken from a skipped attempt, which also counts among held work.
- A flooder who is limited submits less often.

### Reusing results

Proved:
- A submission is reused just when "Reuse results" is on, and the same student has a reported attempt with the same eight answers and no obsolete result. It takes the results of the newest such attempt, and never of other code or another student's.
- It's reported in that second, even if its student is held. The report is just what a fresh run would say, which after an audit may not be what they were told before. It changes no machine, turn, hold or row of Changed grades.
- Any other submission starts out waiting, with no results, and is never reused later. So after a replacement, code that's sent again needs a machine and all eight tests, until a match has been rerun.

Only tested:
- The switch starts off, and turning it off takes nothing back.
- A reused attempt is otherwise like any other. It supersedes older ones, counts toward flooding, and is rerun after a replacement, and its student hears the report.
- The sheet names the attempt that it matched, and "Submitted" adds how many were reused, if any were.

### Replacing a test

Proved:
- Replacing a test changes no other test, and no stored result.
- A reported attempt is due a rerun just when it has an obsolete result, and it either counts or was reported by midnight.
- A machine is only given a test in its current version, and never to repeat a current result. A result is only stored if it's current, so one whose test is replaced while it runs is thrown away.
- When free machines are given work, regrades go beyond their share only if no new work is left waiting, apart from held students'. New work leaves them short of their share only if no regrade is left waiting.
- An audit starts only if no regrade is left waiting, and no new work apart from held students'.

Only tested:
- The preview's counts and times are what the replacement then does.
- A student is told the result of a regrade. An audit tells them nothing, even when it moves their grade.
- No job is taken off a machine. So regrades that borrowed idle machines can be over their share until they finish. One that's superseded meanwhile still finishes, and runs any other test that has been replaced by then.

### Credit

Under Misled, you choose who gets credit for each replaced test. "Anyone misled" covers every report that came by midnight, including a regrade's correction. "Right code failed" covers those of them that said the test failed. "Nobody", the default, covers none.

Proved:
- A student has credit for a test just when the stored result of one of their attempts, even an obsolete one, contradicts a covered report on that attempt. The report that's picked for their sheet is the earliest such.
- In a final grade, a credited test counts as passed in both attempts that count. Credit takes no points away, and adds no more than the credited tests are worth, once each. Before a grade is final, that's proved only of its "Credit" figure. A late attempt never scores over 80, even with credit.
- A grade that would be "Provisional" or "Final" is "Awaiting audit" just while an attempt with a covered report has an obsolete result in that test, unless a current result has earned that credit already.
- A choice can be made at any time, and lasts through further replacements until you change it. It changes no other test's choice, and no result, report, time of submission, turn or job.

Only tested:
- Credit changes nothing in Misled, the plan or what the students do.
- The preview is what the choice then does. It counts every grade that would be awaiting audit, including any that already is.
- Once the regrades are done, the line at the top adds how many grades would rise at once if every replaced test gave credit to anyone misled.
- In the Students table and the download, "Credit" is the points that credit adds. "Credited tests" names a test even where it adds nothing.
- Straight after another replacement, a student can have credit and no row under Misled. They're named below that table.

### Changed grades

Proved:
- A stored result adds one row if it moves its student's points, even back to what they were, and otherwise none. The row has the points before and after, and names an audit just when the job was one.
- A choice of credit adds such a row for each grade that it moves, and for no other.
- No row is ever removed or rewritten.
- The count of grades that changed, at the top and in the ending, takes in a student just when their rows don't add up to zero.

Only tested:
- A choice gives nobody two rows, and nothing else adds one. So someone whose newer attempt was already waiting, and who isn't regraded, appears only under Misled.

### Misled

A report is *wrong* if it came by midnight and the current test contradicts it. Most are found by audits, which wait for idle machines, so at the deadline a quarter of the list or more can be missing. The page says that it may grow.

Proved:
- Everyone who had a wrong report of a replaced test has a row, once that attempt has no reruns left. No report is ever removed or rewritten.
- Each row has the time of a wrong report to its student. When it gives a verdict, that's the report's, and no wrong report came earlier, whatever reruns are still to come.
- A row gives no verdict just when one of that student's attempts was first reported by that second, and has no current result in that test. So every row has one once its student has no reruns left.

Only tested:
- Reports are sent at the right times, there's one row for each student and test, and none is missed for a test that was never replaced.
- A row quotes the earliest report that's known to be wrong, and of two in one second, the older attempt's. It says how the last on-time attempt does now.
- With no verdict, a row says "Not known yet" and "By" its time, and still sorts by that time. The note above the table says why.

### What the page shows

These are all only tested.
- The plan, "Result due" and the wait are what the grader goes on to do if nothing else comes in, allowing for holds that will end.
- The wait, on the chart and as its peak at the end, is a newcomer's: someone who isn't held, has nothing in the queue, and sends code that has to be run. It's taken each minute until 12:30 am. Others can wait much longer.
- "Longest in the queue" counts from a skipped attempt whose place was taken, and takes no account of holds. "Told after", and the ending's average wait, count from the attempt's own submission.
- The queue is in the planned order. Where a place doesn't count from the attempt's own submission, its row says from when, and why: a skipped attempt, a turn or a hold, even one that's still to come. A held student's rows and sheet say when the hold ends.
- "Longest silence" is the longest that any one student had a new attempt waiting or running, and got no result for one. A reused result ends it. A regrade's correction doesn't, and nor does a skip, unless it leaves them with nothing waiting.
- A figure in the ending is green if it's better than with nobody on duty, red if it's worse, and plain if the two read the same. "Wrong grades" goes by points before credit.
- A table's search finds a row by the words and numbers that it shows, such as "+15" or "Flooding". It leaves out times, and the queue's "Attempt", "Why there" and "Skip".
- What a square's or a bar's tooltip says is written out too, for those with no mouse.

### The clock, and saving

Only tested:
- The playing clock stops at 11 pm if a test is disputed. It holds while any dialog is open, including "Start over?", and then goes on as it was.
- Every decision is listed, saved and rewound. A reload replays them, leaving out any that the grader refuses.

Only tried by hand:
- A night lasts as long as its tab. If the browser's storage is full, the page says that it couldn't save.
- Going back undoes the later decisions for good, with only a notice afterward. There's no Redo.
- A finished night restarts without asking, even if its grades haven't been downloaded.

## The code

| In site/src | |
|-|-|
| rules/ | The grader, with nearly all the claims. It has no vars or views. Begin with grader.stet, whose parts are in grader/. |
| rules/testing/ | What the tests share: scenes that are played by hand, generated runs, and plain models. |
| simulation/ | The made-up class, and a night that's replayed from a seed and your decisions. |
| shift.stet, dialogs.stet | The page's state. |
| views/ | What's drawn, each part with its styles and its page tests. console.tests has their shared steps. |

The plain models call none of the grader's rules, so that one slip can't change both. Through generated runs, a logbook keeps its own record of results, reports and turns, and checks each job that starts, a few students' grades, Changed grades and Misled. A referee judges fair turns, and a stopwatch times the silences. Whole nights of generated decisions have to end with every grade final and deserved, and to replay the same.

The page uses Stet's look, data_table, code_view, diff_view, dialog, tabs, toasts, tooltips, shortcuts, avatar and icons. Stet has no part for charts, so those are drawn by hand. Two parts that might have fitted were left. With extra/sortable the queue could be dragged out of its fair order. The combobox and its MultiSelect would only repeat the Students table, which already finds and limits people.

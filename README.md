# Deadline Night

You're the teaching assistant on the night that an assignment is due. Three hundred made-up students share six grading machines, submit faster as midnight nears, and revise when they see their results. One of the eight tests is wrong.

It's a web page with no server, written in Stet. Stet's pages are experimental, and this one has only been tried in Chromium.

    stet run --watch    # serves it at http://127.0.0.1:8080, and needs Node 22.15 or later
    stet prove
    stet test

## Using it

Press **Start the shift**. The line at the top always suggests a next step.

- **Keep waits down.** Skip superseded attempts, reuse the results of code that's sent again, limit the students who flood the queue, or turn fair turns off to see what they were doing for you. The dashed line is the same night with nobody on duty.
- **Replace the faulty test.** The clock stops at 11 pm when it comes to light, though the Tests table gives it away sooner. You see what the reruns will cost before you agree, and then watch them planned in among the new work. You can replace any test, at any time, rightly or wrongly.
- **See who was affected** under Changed grades and Misled. Click a seat, a block or a name for that student's night.
- **Give credit** under Misled, to those whom a replaced test led astray. You see what a choice will do before you agree.
- **Try it another way.** Go back ten minutes, or to before any decision, or take a new class. A tab keeps its night through a reload, but not once it's closed. It's replayed from your decisions, leaving out any that the grader refuses.

K plays and pauses, J and L go back and forward, and ? explains the page.

## The rules that it keeps

These are proved of the grader, for every input, except where it says otherwise. The claims are in site/src/rules, with a few in simulation/night.stet and views/tables/student_table.stet.

Three things that many of the rules rely on are **only tested**.

- That your switches, limits and other decisions take effect as you made them, and that the switches and limits stay as you set them. The proofs go by the settings that the grader has.
- The points of a grade that isn't final yet.
- What the page draws and the download writes, including whose name is beside a grade.

An attempt *counts* if it's its student's last on-time one, or their last late one. A result is *current* if it comes from the version of its test that's in force, and otherwise *obsolete*. A *regrade* reruns an attempt that counts, and an *audit* an older one. A *turn* is the start of a student's new attempt on a machine.

1. **Lateness depends only on when a student submitted.** A submission is stamped with the time that it arrives, and it's late just when that's after midnight. It's refused just when that's after 12:30 am. Once taken, it's filed under its own student alone, and nothing removes it or changes its time or its code.
2. **A student's last on-time submission is never skipped,** even if a late one follows it. It stays on the list of work until it has been reported and all its results are current.
3. **A grade is final only when every result in it is current.**
   - It's final just when submissions have closed, the student has submitted, the attempts that count have been reported with current results, and no rerun could give credit or take it away.
   - Its points, with credit and without, are what running the tests in force afresh would give. If one of those tests is wrong, a final grade can be wrong too.
   - Nothing but replacing a test or changing a choice of credit reopens or moves it.
   - The rows behind the Students table and the download have each grade's points and credit, and say "Final" just when it is.

These smaller things are proved too.

- **What's rerun**
  - Replacing a test changes no other test, and no stored result.
  - A reported attempt is due a rerun just when it has an obsolete result, and it either counts or was reported by midnight. A skipped attempt is never queued.
  - The test that's picked to run next is in its current version, and its result isn't current already. A result is only ever stored if it's current.
  - An attempt that's on a machine isn't in the queue, and can't be skipped.
- **The regrades' share of the machines,** whenever free machines are given work
  - Regrades go beyond their share only if no new work is left waiting, apart from held students'.
  - New work leaves them short of their share only if no regrade is left waiting.
  - An audit starts only if no regrade is left waiting, and no new work apart from held students'.
  - Only tested: that a machine is given work as soon as it's free.
- **Fair turns,** while they're on
  - While a student is waiting and isn't held, nobody else is picked for a second turn before that student gets one. That's so however many of their attempts are skipped or reused, as long as they always have one waiting.
  - Only tested: keeping the record of turns, and starting the job that's picked.
- **Holds** (see Limits)
  - A student is held just when they're limited, and their last turn on record was less than 15 minutes ago. A limit that comes later than that leaves their place alone.
  - A held attempt is never picked ahead of a regrade, or of new work that isn't held. An audit is never picked ahead of it.
  - Once the hold is over, the attempt's place counts from the hold's end, or from its usual place if that's later.
  - The three main rules hold whoever is limited.
  - Only tested: that the earliest place goes first, and so that a limited student gets a turn in the end.
- **A place in line**
  - A new attempt's wait counts from the first of those that were skipped in a row just before it. A reused attempt doesn't break the row, as long as the student always had one waiting.
  - The attempt keeps its own time of submission, and a rerun's wait counts from that.
- **Reuse**
  - An attempt only ever takes results from the same student's identical code.
  - A submission is reused just when the switch is on, and that student has a reported attempt with the same eight answers and no obsolete result. It names the newest such attempt.
  - It's reported in that second, with just what a fresh run would say. It changes no machine, turn, hold or row of Changed grades.
  - Any other submission starts out waiting, with no results, and is never reused later.
  - Only tested: that the student hears the report.
- **Misled**
  - Each row has the time of a report to that student which came by midnight, and which the current test contradicts.
  - When a row gives a verdict, it's that report's, and no report that the current test contradicts came earlier, whatever reruns are still to come.
  - A row gives no verdict just when one of that student's attempts was first reported by that second, and has no current result in that test. So every row has one once its student has no reruns left.
  - Everyone who had such a report of a replaced test has a row, once that attempt has no reruns left.
  - No report is ever removed or rewritten.
  - Only tested: when reports are sent, that no row is repeated, that none is missed for a test that was never replaced, which of two wrong reports in one second is quoted, and what a row says of the last on-time attempt.
- **Credit** (see Credit)
  - A student has credit for a test just when one of their attempts has a stored result that contradicts a report on it, and the choice covers that report.
  - Credit takes no points from a final grade, and adds no more than the credited tests are worth, once each. Before a grade is final, that's proved only of its "Credit" figure.
  - A late attempt never scores over 80, even with credit.
  - A grade is "Awaiting audit" just when the rule under Credit says so.
  - The report that's picked for a student's sheet is the earliest that earned the credit.
  - A choice changes no other test's choice, and no result, report, time of submission, turn or job. Nothing else changes a choice.
- **Changed grades**
  - When a machine's result is stored, it adds one row if it moves that student's points, and otherwise none. The row has the points before and after, and names an audit just when the job was one.
  - A choice of credit adds such a row for each grade that it moves, and for no other.
  - No row is ever removed or rewritten.
  - The count of grades that changed takes in a student just when their rows, all together, don't add up to zero.
  - Only tested: that a choice gives nobody two rows, and that nothing else adds one.

## What's only tested

- That the machines get through all the work. Generated runs of submissions, skips, limits, replacements and choices of credit have to end with every grade final, and equal to a plain model's.
- That the proved parts fit together when tests are replaced again and again, while reruns are under way. A logbook watches the machines through generated runs, and keeps its own record of results and reports. Each job that starts has to be needed, and in turn. Changed grades and Misled have to match the logbook's after every second, and Misled has to end up whole. A verdict in it has to be the one that all the reruns would leave. Past 300 attempts, Misled is compared less often. Four students' grades, statuses and credit have to match the logbook's too, as choices change before and after submissions close.
- That the count of grades that changed is of those that differ from what they were, in generated runs of replacements and choices of credit with no new attempts.
- The preview of a choice of credit, which has to be what the choice then does in generated runs. The counts of grades that would rise, and that credit raised, are checked in hand-picked cases.
- That credit leaves the queue and Misled as they'd be without it, in generated runs, and the waits too, on the first night.
- That reuse fits in with the rest. In generated runs the logbook decides for itself which attempts are reused, and checks the order of jobs, the grades and Misled. Fair turns, the plan and the longest silence are checked in such runs too.
- That with reuse left off, a night goes as it did before. Five whole nights have to match fingerprints that were taken before there was a switch.
- That a skip leaves its student's next result when it was, with fair turns on or off, if the newer attempt needs a machine.
- That the machines really do take fair turns. A referee watches them through generated runs, and through whole nights.
- That new work starts in just the order that the rules give, ties and all, as limits come and go. The logbook checks that against its own record of turns and holds.
- That the plan, and the wait that's quoted for a newcomer, are just what the grader goes on to do, with holds or without.
- What a row of the queue says about its place, and what a sheet says about a hold.
- The longest silence. It has to match a stopwatch's, in generated runs and whole nights.
- That nothing panics. Four whole nights, each with up to 60 generated decisions, and the same four classes with reuse going on and off as well, have to end with every grade final and deserved, and to replay the same. The page draws one of each, at its end and at several earlier times.
- The preview of a replacement. Its counts of what's obsolete and what's left alone are checked in generated runs, and the rest in hand-picked cases.
- The downloaded file. It's read back through generated runs, and on the page before, during and after the reruns of a replacement.
- How the students behave. That includes stopping at 12:30 am.
- Saving and rewinding. Generated decisions, on short nights, have to replay as the same night.
- All that's drawn. Page tests use the controls and read back the figures, lists and charts, and try each search on what its table's first ten rows show. They check that what a square's or a bar's tooltip says is written out too, for those with no mouse.

## What's checked as it runs

A proof says nothing of a call that panics or never ends, and neither has been ruled out. The owner accepts that freedom from panics is only tested. Some indexes and sums are checked as the page runs. So are the conditions that a student's submissions come in order of time and by 12:30 am, that a skip never comes before a submission that's on record, that a skipped attempt is never reported, and that a correction never comes before the first report. If a check fails, that click or step of the clock is undone, and the page says that something went wrong.

## Limits

A limit slows a student down without shutting them out. It never refuses a submission, makes it late, or keeps the last on-time one from being graded. A flooder who is limited submits less often.

- A *turn* is the start of a student's new attempt on a machine. A rerun isn't one, and nor is a reuse of results.
- A limited student is *held* for 15 minutes from their last turn, even one taken before the limit. Someone who has had no turn isn't held. Their rows in the queue, and their sheet, say when a hold ends.
- While they're held, their attempts wait behind other new work and regrades, and ahead of audits. A turn on a spare machine starts the 15 minutes again.
- At exactly 15 minutes, their attempts become ordinary new work until their next turn. Each stands in line from the end of the hold, or from its usual place if that's later. Ties go as they do for anyone.
- A limit that comes 15 minutes or more after a student's last turn is too late to hold them, and leaves their place alone.
- This applies with fair turns on or off, and after midnight. Lifting a limit ends the hold and gives back the usual place.
- With fair turns on, while a student is waiting and isn't held, nobody else gets two turns before they get one.
- The plan, "Result due" and a newcomer's wait allow for holds that will end. "Longest in the queue" takes no account of holds.

## Reusing results

"Reuse results" starts off, and is saved, listed and rewound like any decision.

- While it's on, a submission with the same code as one of that student's reported attempts takes that attempt's results, with no machine, and is reported in the same second. Code is the same when it gives the same eight answers.
- An attempt with an obsolete result is no match until it has been rerun, since reusing it would tell the student what a replaced test said. If no other matches, the submission waits for a machine and runs all eight tests.
- Of several matches, the newest is used. It gives its stored results, which after an audit may not be what its student was told.
- Otherwise it's an attempt like any other. It has its own time, supersedes older attempts, counts toward flooding, and is rerun after a replacement. The student hears its report and acts on it. It adds no row to Changed grades.
- It isn't a turn. It doesn't start or lengthen a hold, and a held student gets it at once too.
- It never stands in line, so a skipped attempt's place passes over it, to the next attempt that had been sent by the second of the skip. If there's none, the student has stopped waiting, and the place is gone.
- This is decided only as a submission arrives. Attempts in the queue stay there when the switch goes on, or when a match is reported later. Turning it off takes nothing back.
- The student's sheet names the attempt that it matched. "Submitted" adds how many were reused, if any were. A newcomer's wait is for code that has to be run.

These must always hold.

- An attempt only ever takes results from the same student's identical code.
- With the switch left off, every night goes just as it did before there was one.

## Credit

Under Misled, each replaced test has a choice of who gets credit: "Nobody", which is the default, "Right code failed" or "Anyone misled". It can be changed at any time, even once the night is over. It outlasts further replacements, and is saved, listed and rewound like any decision.

- A student has credit when an attempt's stored result in that test contradicts any report on that attempt which came by midnight. For "Right code failed", that report must have said failed. A regrade's correction is a report too.
- A credited test counts as passed in both attempts that count. Late work still loses 20 points, and the grade is still the better of the two.
- Like points, credit goes by stored results, even obsolete ones, until they're rerun.
- A grade that would be "Provisional" or "Final" is "Awaiting audit" while an attempt with a report that could earn credit has an obsolete result in that test, unless a current result has earned that credit already.
- Credit changes no stored result or report, nor who is listed as misled, nor the queue, the plan or what the students do.
- "Credit", in the Students table and the download, is the points that credit adds to the grade. "Credited tests" names a test even where it adds nothing. "Wrong grades", at the end, goes by points before credit.
- Once the regrades are done, the line at the top adds how many grades would rise to whatever else it says. That counts the grades that would rise at once, from where they stand, if every replaced test gave credit to anyone misled.
- The preview counts every grade that would be awaiting audit, including any that already is. The clock holds while it's open.
- Straight after another replacement, a student can have credit and no row under Misled, since a row needs a current result. They're named below that table.
- An audit tells its student nothing, even when it moves their grade.

These must always hold.

- Only a student whom the choice covers gets credit. It never takes a grade below what it would be without, counts a test twice, or changes what's late.
- A grade is final only when every result behind it or its credit is current. It's then what the current tests, run afresh, and the choices in force would give.
- Only a replacement or a change of choice reopens or moves a final grade.

## What the brief left open

- 12:00:00 is on time. Late work is taken until 12:30 am and loses 20 points. A grade is the better of the last on-time attempt and the last late one, so none is final before 12:30.
- The wait on the chart, and its peak at the end, is a newcomer's: what a student who isn't held, and has nothing in the queue, would wait, at each minute until 12:30 am. Someone who has several attempts waiting, or is limited, can wait much longer.
- "Longest silence", at the end, is the longest stretch in which any one student had a new attempt waiting or running, and got no result for one. A reused result ends it. A regrade's correction doesn't, and nor does a skip, unless it leaves them with nothing waiting.
- A figure in the ending is green if it's better than with nobody on duty, red if it's worse, and plain if the two read the same. Its count of grades that changed, like that in the line at the top, is of the students whose rows in Changed grades don't add up to zero. The table keeps every row.
- "Told after", and the ending's average wait, count from the attempt's own submission.
- An attempt is superseded only by a newer one on the same side of midnight. One that's already on a machine is left to finish.
- Skipping costs a student nothing in line, whether it's by the switch or by hand. The next attempt that's waiting stands where the first of the skipped ones stood, and "Longest in the queue" counts from then. The attempt keeps its own time of submission, which is what's shown and what decides lateness. A limited student keeps that place too, among held work and once the limit is lifted. A rerun takes no skipped attempt's place.
- Where an attempt's place doesn't count from its own submission, its row in the queue says from when, and why: a skipped attempt, the student's last turn, or a hold. The queue is in the planned order, so for a student's later attempts that can be a turn or a hold that's still to come.
- A rerun is of the replaced test alone. A *regrade* is a rerun of an attempt that counts, and its student is told the result. An *audit* is a rerun of an older attempt that was reported by midnight. Audits use only idle machines and tell nobody, so by midnight Misled may not be whole, or know what everyone was first told. New results matter more then.
- Changed grades has a row each time that a regrade, an audit or a choice of credit moves a grade, even if it moves back, and says which did. Someone whose newer attempt was already waiting isn't regraded, and so appears only under Misled. If a test is replaced while a machine is running it, that result is thrown away, and the new version is run.
- Misled has one row for each student and test, with the earliest report that's known to be wrong, whichever attempt it was of. Of two in one second, it's the older attempt's.
- While any attempt of that student's that was first reported by the row's second has an obsolete result in that test, "First told that" says "Not known yet", and "At" says "By" that time, and still sorts by it. The note above the table says why, while there are any such rows.
- A table's search finds a row by the words and numbers that it shows, such as "+15", "Provisional" or "Flooding". It leaves out times, and the queue's "Attempt", "Why there" and "Skip".
- No job is taken off a machine. So regrades that borrowed idle machines can be over their share until they finish. One that's superseded meanwhile still finishes, and runs any other test that has been replaced by then.
- The clock holds while any dialog is open, including the question "Start over?". Decline that, and it plays on or stays paused, as it was.
- A night lasts as long as its tab. There's no Redo, and a finished night restarts without asking. A replay drops a skip that the grader refuses.

## The code

| In site/src | |
|-|-|
| rules/ | The grader: attempts, grades, credit, the queue, the plan and who was misled. It has no vars or views. |
| simulation/ | The made-up class, and a night that's replayed from a seed and your decisions. |
| shift.stet, dialogs.stet | The page's state. |
| views/ | What's drawn, each part with its styles and its page tests. |

It uses Stet's look, data_table, code_view, diff_view, dialog, tabs, toasts, tooltips, shortcuts, avatar and icons. Stet has no part for charts, so those are drawn by hand. Two parts that might have fitted were left. With extra/sortable the queue could be dragged out of its fair order. The combobox and its MultiSelect would only repeat the Students table, which already finds and limits people.

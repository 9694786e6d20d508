# Reviews

## 2027-01-08, at 2f22638

**No bug found.**

### What was tried

- Forty whole nights, in classes that the tests don't use, with bursts of every kind of decision, some at 12:00:00, 12:00:01, 12:30:00 and 12:30:01. Final grades, credit and Misled matched a model written for this review, and no last on-time attempt went ungraded. Turns were fair, the plan made after closing came true to the second, and each night replayed the same.
- In Chromium: double clicks, keys while a dialog is open, sorting and searching the tables, going back past a limit and a replacement, and windows from 360 to 1,280 pixels wide. "Fails, though an earlier one worked" can be read in full on a phone.
- Odd answers for a test, such as `+7`, `-0`, `9.00`, 2^53 + 1 and 2^63, each followed by a reload. Each was refused, or kept exactly. With storage full, the page says that it couldn't save.
- All eight tests replaced at 11:50 pm, and again once the night was over. It ran on to 8:34 am, ended with 300 final grades, and was the same after a reload.

### For the owner to decide

None of these is counted as a bug. The first four are on the first night, with "Reuse results" on from 10:30 pm, and part_hour replaced at 11 pm to expect $9.

1. **After a replacement, resent code can wait for a machine again.** This is README.md's open question, and the ticket makes no such exception. It happens to 74 attempts. Hugo Haddad's ninth, sent at 11:08:52 pm, is the same code as his eighth, which was reported at once. It's reported 8 minutes later, after all eight tests, though only one result was obsolete.
2. **Misled is a quarter short at the deadline.** It has 122 students at midnight, and 166 at the end, since audits wait for idle machines. The page does say that the list may grow.
3. **An audit can move a grade without its student being told.** With credit for "Anyone misled" from 11 pm, that happens 6 times. Jade Byrne goes from 85 to 100 at 12:45 am.
4. **The skip switch says "A student's last on-time attempt always runs."** For 42 students it's reused, and never runs. Their grades are right.
5. **One press can throw decisions away for good.** Replace part_hour at 11:00 pm, play on to 11:02, and press J. The replacement is undone, with a notice afterward, and L doesn't bring it back. On a finished night, "Try a new class" drops the whole night without asking, even if its grades haven't been downloaded.

## 2027-01-08, at 3e52058

**One bug found.** It affects no grade.

### The bug

**Until the audits are done, Misled often gives the opposite of what a student was first told, and doesn't warn of it.**

- **Input.** On the first night, go forward to 11:00 pm, and replace part_hour to expect $9. Go forward to midnight, open Misled, and find Bruno Rossi.
- **The right answer.** He was first told "Right code failed", at 9:46 pm, on attempt 1. README.md says that a row has "the earliest wrong report, whichever attempt it was of". His first three attempts are still to be audited, so it would also be right to say that this isn't known yet.
- **What the page did.** Under "First told that" it says "Wrong code passed", at 10:59 pm, which is his fourth wrong report. It still says so at 2:20 am, and is right at 2:30.
- **How often.** From midnight to 2:10 am, 53 of the 92 rows have the opposite verdict, and at midnight 72 have too late a time. The column says "Right code failed" of 27 of those students, and the truth is 80. That's just below the choice of giving credit for "Right code failed".
- **Why it isn't the known gap.** The page says that "the list may grow", and README.md that it "may not be whole". Neither says that a row that's there may be wrong.

### What was tried

All of it was on the built page, in Chromium.

- Over 400 random uses of the controls, with the clock playing at each speed, and with previews that were then left. At 169 points the page was compared with a fresh one that had loaded the same night. No figure, table, switch, chart or sheet was stale, and nothing panicked.
- The proved rules, against what's drawn. All 300 sheets and the download were read at three times in each of four nights of random decisions. Lateness, skips, reuse, "Final", points and credit held, and each name had the same grade on its seat, on its sheet and in the file.
- 202 classes at 11 pm. In each, the line at the top named the faulty test.
- A wrong replacement that's put right, before midnight and once the night is over. Both ended with no wrong grades.
- Limiting a student in a filtered table, a queue that shrinks under its last page, keys after the focused button is disabled, leaving the page and coming back, blocked storage, print styles, and windows of 320 × 640 and 667 × 320.
- A night with 1,000 decisions, and one with all eight tests replaced and credited. Each reloaded in 3 seconds or less.

### For the owner to decide

Neither is counted as a bug.

1. **The ending counts grades that changed and changed back.** Finish the night above, and it says "91 grades changed". Replace overnight to expect $32, go forward once, put it back to $23, and finish again. It says "273 grades changed", though the tests expect just what they did. README.md does say that it counts everyone with a row.
2. **The clock runs on behind "Start over?"** It holds for the other dialogs. At 300×, three seconds spent on the question took the night from 11:30 to 11:44 pm.

# Reviews

## 2027-01-08, at 2f22638

**No bug found.**

### What was tried

- Forty whole nights, in classes that the tests don't use, with bursts of every kind of decision, some at 12:00:00, 12:00:01, 12:30:00 and 12:30:01. Final grades, credit and Misled matched a model written for this review, and no last on-time attempt went ungraded. Turns were fair, the plan made after closing came true to the second, and each night replayed the same.
- In Chromium: double clicks, keys while a dialog is open, sorting and searching the tables, going back past a limit and a replacement, and windows from 360 to 1,280 pixels wide. "Fails, though an earlier one worked" can be read in full on a phone.
- Odd answers for a test, such as `+7`, `-0`, `9.00`, 2^53 + 1 and 2^63, each followed by a reload. Each was refused, or kept exactly. With storage full, the page says that it couldn't save.
- All eight tests replaced at 11:50 pm, and again once the night was over. It ran on to 8:34 am, ended with 300 final grades, and was the same after a reload.

### For the owner to decide

None of these is counted as a bug. The first four are on the first night, with "Reuse results" on from 10:30 pm, and part_hour replaced at 11 pm to expect $9.

1. **After a replacement, resent code can wait for a machine again.** This is README.md's open question, and the ticket makes no such exception. It happens to 74 attempts. Hugo Haddad's ninth, sent at 11:08:52 pm, is the same code as his eighth, which was reported at once. It's reported 8 minutes later, after all eight tests, though only one result was obsolete.
2. **Misled is a quarter short at the deadline.** It has 122 students at midnight, and 166 at the end, since audits wait for idle machines. The page does say that the list may grow.
3. **An audit can move a grade without its student being told.** With credit for "Anyone misled" from 11 pm, that happens 6 times. Jade Byrne goes from 85 to 100 at 12:45 am.
4. **The skip switch says "A student's last on-time attempt always runs."** For 42 students it's reused, and never runs. Their grades are right.
5. **One press can throw decisions away for good.** Replace part_hour at 11:00 pm, play on to 11:02, and press J. The replacement is undone, with a notice afterward, and L doesn't bring it back. On a finished night, "Try a new class" drops the whole night without asking, even if its grades haven't been downloaded.

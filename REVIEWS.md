# Reviews

## 2027-01-09, at 160671b
### What was tried
- **The built server:** 617 random rodeos of 2 to 7 drivers, with corrections, reviews, protests, rulings, run-offs and withdrawals. The winners and the standings' totals matched a separate model. No rodeo got stuck, no log lost a line, no official result changed, and no rival or marshal was sent another's reason. That took in about 2,400 calls sent by a stranger and then four times at once, and 83 kills of the server. With all of 128 drivers withdrawn, the bracket and the standings each took 2 ms or less.
- **The page, in scenes:** reloads, lost replies and an outage in the middle of a run, entering with the clock running, a ruling under the dialog to declare, a withdrawal under the dialog to withdraw, long names on a 360x560 phone, invisible names, far-off days, and expired or repeated invitations.

### Bugs
1. **After a truck is renamed, a marshal's running clock doesn't outlast a reload.** It's minor, since it takes a renaming while that run's form is open.
   - **Input:** Runs 1 and 2 are accepted, and Mo has the duel open at run 3's empty form. A supervisor renames truck B from "Linde" to "Linde E20", and Mo's screen shows the new name. Five minutes later he starts the clock and counts 2 touches. After 30 seconds he reloads, or goes to the bracket and back.
   - **Right answer:** The clock is still running, with 2 touches, as it is with no renaming. NOTES.md says that "its clock runs on through a reload", and only excepts a truck that "changes while they're away". Mo was there, and began the run after the change.
   - **What it did:** The form came back empty, with "Start the clock" and 0 touches. The 2 touches were listed under the duel as unsaved, but the clock was gone, so the run's time was lost.

### For the owner to decide
Each of these was seen, and NOTES.md allows it or is silent.
- **A supervisor can withdraw the driver who has just beaten her, while she's protesting that result.** Ann, a supervisor, loses her semifinal to Bo's last run, protests run 1, and withdraws Bo. Another supervisor rules run 1 to be 10 seconds quicker, which sets Bo's last run aside. He can't drive it afresh, so it's forfeited and Ann is through. Should he count as her rival until the result is official?
- **A withdrawn driver can knock out one who is still there.** Ann doesn't finish run 1, Bo drives run 2 clean and is withdrawn, and Ann touches one cone in run 3. Bo wins by 99 touches to 100, and goes through to a final that he won't drive.
- **Ruling on a forfeit can end two other duels' protests, with no warning.** Ann is withdrawn from a final that hasn't begun. A supervisor upholds her run 1, and both semifinals are official, though nobody has driven in the final. The form doesn't say so.
- **A withdrawal takes the big screen away from the duel that's being driven.** In quarterfinal 1 the last driver has been given a target. The upper driver of quarterfinal 3, which hasn't begun, is withdrawn. The big screen drops the target, and shows quarterfinal 3 with the other driver "Up next".
- **Some screens still wait for a withdrawn driver.** If Bo leaves an entry unanswered, the supervisor's home screen says "Waiting for Bo to accept run 2", and doesn't ask her to review it. While a protest holds up his last run, his duel's screen says "To win, you need…", and the big screen "To win, Bo needs…".

### What's called proved
No claim says that adding forfeits leaves the rest of a duel alone. In a scratch copy, `stet prove` still passed when a forfeit wiped the log, forgot who had protested, or reset the counts of run-offs and of changed targets. Tests caught the wiped log. The tests of withdrawals and rulings didn't catch the forgotten protests or the reset run-offs. Today's code keeps them all, and README.md now names the gap.

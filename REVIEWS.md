# Reviews

## 2027-01-09, at 160671b
### What was tried
- **The built server:** 617 random rodeos of 2 to 7 drivers, with corrections, reviews, protests, rulings, run-offs and withdrawals. The winners and the standings' totals matched a separate model. No rodeo got stuck, no log lost a line, no official result changed, and no rival or marshal was sent another's reason. That took in about 2,400 calls sent by a stranger and then four times at once, and 83 kills of the server. With all of 128 drivers withdrawn, the bracket and the standings each took 2 ms or less.
- **The page, in scenes:** reloads, lost replies and an outage in the middle of a run, entering with the clock running, a ruling under the dialog to declare, a withdrawal under the dialog to withdraw, long names on a 360x560 phone, invisible names, far-off days, and expired or repeated invitations.

### Bugs
1. **After a truck is renamed, a marshal's running clock doesn't outlast a reload.** It's minor, since it takes a renaming while that run's form is open.
   - **Input:** Runs 1 and 2 are accepted, and Mo has the duel open at run 3's empty form. A supervisor renames truck B from "Linde" to "Linde E20", and Mo's screen shows the new name. Five minutes later he starts the clock and counts 2 touches. After 30 seconds he reloads, or goes to the bracket and back.
   - **Right answer:** The clock is still running, with 2 touches, as it is with no renaming. NOTES.md says that "its clock runs on through a reload", and only excepts a truck that "changes while they're away". Mo was there, and began the run after the change.
   - **What it did:** The form came back empty, with "Start the clock" and 0 touches. The 2 touches were listed under the duel as unsaved, but the clock was gone, so the run's time was lost.

### For the owner to decide
Each of these was seen, and NOTES.md allows it or is silent.
- **A supervisor can withdraw the driver who has just beaten her, while she's protesting that result.** Ann, a supervisor, loses her semifinal to Bo's last run, protests run 1, and withdraws Bo. Another supervisor rules run 1 to be 10 seconds quicker, which sets Bo's last run aside. He can't drive it afresh, so it's forfeited and Ann is through. Should he count as her rival until the result is official?
- **A withdrawn driver can knock out one who is still there.** Ann doesn't finish run 1, Bo drives run 2 clean and is withdrawn, and Ann touches one cone in run 3. Bo wins by 99 touches to 100, and goes through to a final that he won't drive.
- **Ruling on a forfeit can end two other duels' protests, with no warning.** Ann is withdrawn from a final that hasn't begun. A supervisor upholds her run 1, and both semifinals are official, though nobody has driven in the final. The form doesn't say so.
- **A withdrawal takes the big screen away from the duel that's being driven.** In quarterfinal 1 the last driver has been given a target. The upper driver of quarterfinal 3, which hasn't begun, is withdrawn. The big screen drops the target, and shows quarterfinal 3 with the other driver "Up next".
- **Some screens still wait for a withdrawn driver.** If Bo leaves an entry unanswered, the supervisor's home screen says "Waiting for Bo to accept run 2", and doesn't ask her to review it. While a protest holds up his last run, his duel's screen says "To win, you need…", and the big screen "To win, Bo needs…".

### What's called proved
No claim says that adding forfeits leaves the rest of a duel alone. In a scratch copy, `stet prove` still passed when a forfeit wiped the log, forgot who had protested, or reset the counts of run-offs and of changed targets. Tests caught the wiped log. The tests of withdrawals and rulings didn't catch the forgotten protests or the reset run-offs. Today's code keeps them all, and README.md now names the gap.

## 2027-01-09, second review, at aa57183
The code is as it was at the first review, so that one's bug and questions still stand.

### What was tried
- **The built server in real Chromium:** plain HTTP as on a local network, several tabs, entering a run offline, sorting 128 drivers' standings, and the big screen through every duel of rodeos of 9, 17, 33, 65 and 100 drivers. It always showed the right duel.
- **The built server:** with 128 drivers following live, and ten full rodeos on record, an entry took 5 ms or less. All 128 could sign in from one address. Of two supervisors who demoted each other at once, one was left in all 150 tries. With each data file cut in half or removed, it either refused to start or still had every rodeo and decided duel. A second server on the same folder waited.
- **The page, in scenes:** a double tap on Accept after a correction, a correction during a slow reply, correcting one run while timing the next, a ruling's form overtaken by the last run or a reload, a duel that leaves the bracket and comes back, a ten-minute outage, a supervisor demoted and disabled with screens open, odd characters in names, and random presses by each role.

No duel was wrongly decided, and nothing that had been saved was lost.

### Bugs
1. **A driver can take another's name by adding a character that doesn't show, and the trucks can be swapped in the same way.**
   - **Input:** There are accounts called "ann" and "bo". Before the draw, Cy renames himself to "bo" followed by U+2800, the blank Braille cell. Di renames herself to U+202E, the right-to-left override, followed by "nna". After the first run, a supervisor renames truck A from "Toyota" to "Linde" and truck B from "Linde" to "Toyota", each followed by U+2800.
   - **Right answer:** Each is refused, as it is with a zero-width space. NOTES.md says that nobody is given a name that another account has, and that neither truck takes the other's, "leaving aside case, spacing and characters that don't show". It only allows near names that differ in something that shows, such as a full stop or a look-alike letter.
   - **What it did:** All were saved. The big screen's semifinals were "ann" against "ann" and "bo" against "bo", and each run that had been driven showed the other truck's name. Di's name also turned the sentences after it backward. When she won by 12 touches to 21, the duel's screen and the big screen read "lanif eht ot hguorht seog ann" and ".12 ot 21 ,sehcuot no sniw ann". "bo" followed by U+0001, U+007F, U+FFF9 or U+1D159 was accepted too.
2. **On a smaller television or projector, the big screen cuts off part of the bracket.** It's minor, since the latest duel's score and target stay in view.
   - **Input:** Draw a rodeo of 16 drivers with short names, and open its big screen in a window that's 1280x720, or 1024x768.
   - **Right answer:** The four rounds fit, as they do at 1920x1080 and 1536x864. The crowd can't scroll, and the app cuts a larger bracket down to four rounds for that reason.
   - **What it did:** At 1280x720, Duel 8's lower driver was below the bottom edge, its upper driver was cut in half, and the final's box was cut off where its times go. At 1024x768, the final was out of view altogether. The larger rodeos ran off a 1280x720 screen too, and that of 9 drivers ran off its side.

### For the owner to decide
Each of these was seen, and NOTES.md allows it or is silent.
- **One stray tap on "Did not finish" wipes a run that's being timed.** The clock stops, and the count of cones becomes 99, with no question and no undo. The button is just under the one that adds a touch, and a run can't be timed twice.
- **Over plain HTTP, a second tab takes the marshal's clock.** README.md offers that set-up for a local network. If Mo opens the same duel again in the middle of a run, the clock and count move to the new tab. The first goes back to "Start the clock" and 0 touches, and offers "Continue here". On localhost the first tab keeps them.
- **Time doesn't break a tie in the standings.** Di and Bo both go out in the semifinals with 3 touches, she in 3:00.00 and he in 1:20.00. She's listed above him, as the higher seed.

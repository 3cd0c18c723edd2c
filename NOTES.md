# Notes

## Open questions
Each says what the app does today.

- **May a supervisor join a draw from which they've already withdrawn someone?** Yes. Until the first run they can undo the draw and add themselves, and the withdrawal stands, as every one does. They could as well have taken that driver off the lineup.

## Rules that always hold
### Who may see and do what
- A **visitor** sees only the sign-in form. Anyone with an email address can join, as a driver.
- A **driver** sees every rodeo, bracket and duel. They put their own name down for a rodeo, accept their own runs or ask for a review, and protest a run in their own duel.
- A **marshal** also enters runs, corrects them, confirms a new target, and starts a run-off.
- A **supervisor** also sets up rodeos, makes the draw, rules on runs and protests, withdraws drivers, declares the final official, invites people and gives out roles.
- Marshals and supervisors may drive, but nobody enters or reviews a run in their own duel, or declares their own final.
- Only its writer, and supervisors who aren't driving in that duel, can read the reason for a review or a protest, even once the duel is decided. Only supervisors see email addresses.

### Names
- Nobody is given a name that another account has, leaving aside case, spacing and characters that don't show.
- A new name for a person or a truck has to have something in it that shows. It's refused, saying why, if it has a control character or one that changes the direction of the text after it. Names that are already saved stay.
- Someone who is in a drawn lineup or a duel's log can't change their own name, unless they're a supervisor. A supervisor can rename anyone.

### Duels
- Each driver makes one run on each of the two trucks.
- A duel is decided only after both drivers have an accepted or reviewed run on each truck.
- Fewer touches always wins. Time only breaks a tie.
- Only its driver can accept a run, and accepting never changes the score.
- Accepting an entry that the marshal has since changed is refused, even if it was changed back.
- Once a run is accepted or sent for review, only a supervisor can change its score.
- As soon as the first three runs are settled, the last driver is told exactly what is needed to win.
- A supervisor may rule on any entered run until the result is official, with or without a protest. The first three are closed only while the last is entered but unsettled.
- Before the last run is entered, a ruling that changes the target withdraws the old one. No last run is then entered until a marshal or supervisor who isn't driving in the duel has confirmed that very target: that its driver has been told it, and will start afresh. A ruling that leaves the target as it was needs nothing more.
- A confirmation, or an entry of the last run, is refused if the target has changed since the person saw it, even if it was changed back.
- Nothing is ever taken out of a duel's log.
- The log has each change to a duel, with who made it, when, and the score that was saved. For a change of target it has the old and the new, and for a confirmation, the target that was confirmed. It has each protest, change of result, run set aside and declaration.
- An entry, an acceptance, a request for a review, a protest, a ruling, a confirmation or a run-off is refused if that run, its driver or its truck's name has changed since the person saw it.

### Official results
- The winner advances at once. The result becomes official when a run is entered in their next duel. The final's becomes official when a supervisor declares it, and until then the champion is provisional. A rodeo that was won before there were declarations is official.
- There's no least time in which to protest, however soon the next run or the declaration comes.
- No result becomes official while its duel has an open protest.
- An official result never changes. Its duel takes no protest or ruling.
- A declaration is refused if the final has changed since the supervisor saw it.

### Protests
- Either driver may protest any accepted or reviewed run in their duel, with a reason, and each may protest a run once. A run-off closes the earlier runs.
- While a protest is open, that duel's last run, its run-off, the winner's next duel and the declaration all wait. A refused entry says why, and keeps its clock and count.
- A ruling on the run answers its open protests, whether or not the score changes. It's refused if the run has a protest that the supervisor hasn't seen.
- A protest can't be taken back.

### Withdrawals
- Only a supervisor withdraws a driver. One who is in a rodeo's draw withdraws nobody from it until they're *officially out*: they've lost a duel, and that result is official. Until then they aren't offered it, and a refusal says to ask another supervisor.
- The driver has to be still in a drawn rodeo. A withdrawal has a note that everyone can read, is for that rodeo alone, and can't be undone.
- A withdrawal never changes a run that was already entered, or makes a result official. Nor does a withdrawn driver's run 1: the two results before it stay open until the rival's first entry, or a ruling on a forfeit.
- Each run that the driver has left is a *forfeit*. It's recorded as a reviewed "Did not finish" just when a marshal could otherwise have entered it, so it waits for a protest or a new target as any run does. An official confirms that target, though there's nobody to tell. A marshal's entry for it is refused.
- From a driver's withdrawal on, supervisors outside the duel are asked to review any entry that the driver has left unanswered. Every screen says that it waits for a supervisor, and the bracket says "In review". The entry itself doesn't change, and the driver can still accept it.
- The rival still drives both trucks.
- The log of each of the driver's duels in that rodeo says who withdrew them, when and why.

### Rulings on a duel with four settled runs
- Nobody loses with a last run that meets the target that they were told for it.
- The result is worked out again, and the bracket and standings follow, even to a dead heat.
- If the last run wins, it stands. If it doesn't, but meets the target that its driver was told, it's set aside. If it does neither it stands, though if the target is no longer the one that they were told, the supervisor may choose to set it aside.
- A run that's set aside stays in the log and counts for nothing, and its protests close. The duel is undecided, the new target is announced and has to be confirmed, and the run is driven afresh.
- A ruling's form first says who would win, or that the last run would be set aside. The ruling is refused if it would now do something else.

### The trucks
- A rodeo's two trucks have different names, leaving aside case, spacing and characters that don't show.
- Once a run has been entered, neither truck can take a name that the other has had since then.
- From then on, each new name is recorded, with who gave it and when, and shows in the log of each of the rodeo's duels.

### The bracket
- Nobody is in a rodeo twice.
- Nobody has a run in a duel unless the draw put them there, or they're still the winner of the duel before it.
- Once a run has been entered, the draw can't be changed and the rodeo can't be deleted.

## Other rules
- Times are in hundredths of a second, from 0.01 to 59:59.99. A run has from 0 to 99 touches.
- The driver on a duel's upper line drives first, on the first truck. The other follows on the second truck. Then they swap trucks, and go in the same order.
- Runs are entered in that order. The last one can't be entered until the first three are accepted or reviewed, so that its target is exact.
- A driver who has asked for a review can still accept the entry, until the supervisor has ruled.
- One supervisor may decide a duel alone, by entering its runs and reviewing them. The log shows it.
- A supervisor who drives may still seed that rodeo, and rule on its other duels. Their own duel needs another supervisor, so if they're the only one, they have to make someone else one too.
- Two drivers who are level on both touches and time have a dead heat, and nobody advances. A marshal starts a run-off, in which both drive both trucks again from nothing.
- There are no walkovers. A run that isn't finished is entered as "Did not finish", which counts as 99 touches and 59:59.99. The other driver still drives both trucks, and could lose to it by touching 100 cones or more. If both have gone, a supervisor has to score one of them ahead for the bracket to go on. Two drivers who have both been withdrawn get no run-off.
- A duel that has only forfeits hasn't begun. It begins when a run is entered, or a supervisor rules on a forfeit, which counts as entering it. Until then the results before it aren't official, and its forfeits aren't in its log and can't be protested. They go back to waiting if one of those results is protested.
- A driver is still in until they've lost a duel or the final is official. So a provisional champion can be withdrawn, and stays champion. A loser can be if a ruling brings them back.
- A withdrawn driver can still accept an entry, ask for a review or protest, and a marshal can still correct their entry.
- A withdrawal doesn't stop the draw from being undone, or the rodeo deleted. If the driver is drawn again, they're still withdrawn.
- Supervisors are trusted with renaming people and giving roles. Neither is logged, every screen shows today's names, and a supervisor who is driving may make another account a supervisor.
- A person may take a name that's only nearly another's, such as "Bo." or one in look-alike letters.
- A truck may be given a name that's only nearly the other's, such as with a full stop added. It's logged like any other renaming.
- A run that a marshal has begun to time, count or type is kept on their device until it's entered, and its clock runs on through a reload. If someone else enters it first, its target changes, or its driver or truck changes while they're away, it's only listed under the duel, until they discard it. If its truck is renamed while they have it open, it's kept, and if they had begun, their first press of "Enter run" is stopped so that they can check the truck.
- Until a run is entered, one tap on Undo takes back "Did not finish", even after a reload. It restores the time, the count and a clock that has run on meanwhile. If there was no time or no clock to restore, one that's been taken since stays. A correction or a ruling has Cancel instead.
- A ruling's form gives the old target and the new, if the score that's typed would change it. If the form gave no such warning, and by the time it arrives the ruling would change the target, it's refused.
- From a change until the last run is entered, the duel's screen, the big screen and that driver's home screen say that the target has changed, even once it's confirmed.
- The bracket shows a duel that waits for an earlier one's protest as "On hold". The big screen names any duel under protest that it has no room to draw.
- The big screen draws up to four rounds, around the latest duel. In a window that's at least 1024 pixels wide, every duel that it draws is wholly in view, and the type shrinks with the window to allow that. Very long names can still push the latest duel's score and target off the bottom.
- The bracket says "Withdrawn" in place of a withdrawn driver's totals, which are still on each duel's screen.
- On a phone, the run that a marshal can enter comes first on the duel's screen, ahead of the score and the other runs. If a protest holds it up, that's said boldly above the clock, and the buttons don't move.
- A run can't be entered while its clock is running. The marshal is told why, and the clock and the count stay. Canceling the clock keeps the time that's in the field.
- If an entry changes while someone has it open to correct or review, any part of the score that they haven't typed in follows it.
- A request for a review needs a reason. A ruling needs a note, which everyone can read.
- A protest only holds up the entry of a run. One that's been entered can still be corrected, accepted or reviewed, and a new target can be confirmed. A protest of one of the first three runs can't be ruled on while the last is entered but unsettled.
- The next duel waits for a protest in either of the two that lead to it, and its first run makes both official.
- If a ruling leaves a duel undecided, the next duel's screen is gone until there's a winner again. What a marshal had timed there only comes back for the same driver.
- A last run that's driven afresh is a new run, which each driver may protest once. So is each run of a run-off.
- A ruling that would set the last run aside is also refused if the new target isn't the one that its form gave.
- The log gives the old result and the new whenever a ruling changes a total, even if the winner is the same.
- A duel that was decided before there were protests takes them like any other, if it isn't the final and the next duel hasn't begun.
- A rodeo takes from 2 to 128 drivers. The lineup's order is the seeding, and any byes go to the top seeds. Whoever signs up is seeded last.
- Names can be put down or taken off until the draw. A supervisor can undo the draw until the first run is entered.
- A rodeo can't be set for a day that has passed everywhere in the world. Its day doesn't limit when runs are entered.
- The standings go by the round that each driver has reached, then by fewest touches, and then by the seeding. Those who are still in come first, and of them, any who haven't driven yet come last.
- The standings leave out a forfeit whenever its score is "Did not finish", even if a ruling upheld that or put it back. A driver who loses with one is shown as "Withdrew", below the others who went out in that round. Until they lose, they're "Still in".
- An invitation can't be withdrawn while that person is in a lineup. A disabled person can't be added to one.
- A name that's taken is refused with a suggestion to add an initial. Someone who is joining hears of that, or of a character that isn't allowed, once they've given their code, which still works. A disabled account keeps its name, and so does an invitation until it's withdrawn.
- An account or a truck can keep a name that would now be refused, exactly as it's spelled. That doesn't stop the rest of its rodeo from being edited.
- The left-to-right, right-to-left and Arabic letter marks count as changing the direction of text, since they can make the words or digits after them change places.
- A supervisor who is added at startup is called "Supervisor", or if that's taken, "Supervisor 2" and so on.
- Someone who can't change their name is told on their Account screen to ask a supervisor. Renaming a truck after the first run, or withdrawing a driver, counts as being in a log. Undoing a draw frees its drivers' names.

# Notes

These are the rules that [the brief](SPEC.md) and [README.md](README.md) leave out, after those that must always hold. No question about the brief is open.

## Rules that always hold
### Who may see and do what
- A **visitor** sees only the sign-in form. Anyone with an email address can join, as a driver.
- A **driver** sees every rodeo, bracket and duel. They put their own name down for a rodeo, accept their own runs or ask for a review, and protest a run in their own duel.
- A **marshal** also enters runs, corrects them, confirms a new target, and starts a run-off.
- A **supervisor** also sets up rodeos, makes the draw, rules on runs and protests, withdraws drivers, declares the final official, invites people and gives out roles.
- Marshals and supervisors may drive, but in their own duel they're only drivers.
- A request for a review or a protest has a reason. Only its writer, and supervisors who aren't driving in that duel, can read it, even once the duel is decided. A ruling or a withdrawal has a note, which everyone can read. Only supervisors see email addresses.

### Out-of-date screens
- Nothing is done to a run, a target or a result that has changed since the person saw it, even if it was changed back. That covers an entry, an acceptance, a request for a review, a protest, a ruling, a confirmation, a run-off and a declaration. A run has also changed if it has another driver, its truck has another name, a run-off has started, or it's the last and has another target.
- A ruling's form first says what it would do: who would win, that the last run would be set aside, or how the target would change. The ruling is refused if it would now leave another outcome, set the run aside for another target or change the target with no warning, or if the run has a protest that the supervisor hasn't seen.

### Names
- No two accounts, and no rodeo's two trucks, are given the same name, leaving aside case, spacing and characters that don't show.
- A new name for a person or a truck has something in it that shows, and no control character or character that changes the direction of text, even a left-to-right, right-to-left or Arabic letter mark. A name that's already saved can be kept, exactly as it's spelled.
- Someone who is in a drawn lineup or a duel's log can't change their own name, unless they're a supervisor. A supervisor can rename anyone.
- Once a run has been entered, neither truck can take a name that the other has had since then, and each new name shows in the log of each of the rodeo's duels.

### The bracket
- Nobody is in a rodeo twice.
- Nobody has a run in a duel unless the draw put them there, or they're still the winner of the duel before it.
- Once a run has been entered, the draw can't be changed and the rodeo can't be deleted.

### Duels
- Each driver makes one run on each of the two trucks. A duel is decided only after all four are *settled*, which means accepted or reviewed.
- Fewer touches always wins. Time only breaks a tie.
- Runs are entered in order, and the last not until the first three are settled. As soon as they are, the last driver is told their *target*, which is exactly what is needed to win.
- Only its driver can accept a run, and accepting never changes the score. Once it's accepted or sent for review, only a supervisor can change that.
- Nothing is ever taken out of a duel's log. It has each change, with who made it, when, and the score that was saved. That includes each protest, confirmed target, run set aside, withdrawal of one of its drivers and declaration, and the old and the new for each change of target or of result.

### Rulings
- A supervisor may rule on any entered run until the result is official, with or without a protest. The first three are closed only while the last is entered but unsettled.
- Before the last run, a ruling that changes the target withdraws the old one. No last run is then entered until a marshal or supervisor has confirmed that very target: that its driver has been told it, and will start afresh.
- Once all four runs are settled, a ruling has the result worked out again, and the bracket and standings follow, even to a dead heat.
- Nobody loses with a last run that meets the target that they were told for it. If that run wins after a ruling, it stands. If it doesn't, but meets that target, it's set aside. If it does neither it stands, though if the target has moved, the supervisor may choose to set it aside.
- A run that's set aside stays in the log and counts for nothing, and its protests close. The duel is undecided, the new target has to be confirmed, and the run is driven afresh.

### Protests
- Either driver may protest each settled run in their duel once, and can't take that back. A run that's driven afresh or in a run-off is a new run, and a run-off closes the earlier ones.
- While a protest is open, that duel's last run, its run-off, the winner's next duel and the declaration all wait, so its result doesn't become official.
- A ruling on the run answers its open protests, whether or not the score changes.

### Official results
- The winner advances at once. The result becomes official when their next duel begins, however soon that is. The final's becomes official when a supervisor declares it, and until then the champion is provisional. A rodeo that was won before there were declarations is official.
- An official result never changes. Its duel takes no protest or ruling.

### Withdrawals and forfeits
- A supervisor who is in a rodeo's draw withdraws nobody from it until they're *officially out*: they've lost a duel, and that result is official. Until then they aren't offered it, and a refusal says to ask another supervisor.
- The driver has to be still in a drawn rodeo. A withdrawal is for that rodeo alone, and can't be undone. It stands if the draw is undone and made again, even if the supervisor who made it has joined the new draw.
- A withdrawal never changes a run that was already entered. Supervisors are asked to review any entry that the driver has left unanswered, and every screen says that it waits for a supervisor, though the driver can still answer it.
- Each run that the driver has left is a *forfeit*, which no marshal can enter. It's recorded as a reviewed "Did not finish" just when a marshal could otherwise have entered it, so it waits for a protest, or for a new target to be confirmed. Adding it changes nothing else about the duel, such as who has protested or how many run-offs there have been.
- Forfeits alone don't begin a duel, so they make no result official. It begins when a run is entered, or a supervisor rules on a forfeit. Until then its forfeits aren't in its log and can't be protested, and they go back to waiting if a result before it is protested.

## Other rules
### People
- Supervisors are trusted. One may enter and review all of a duel's runs, and one who drives may seed that rodeo, rule on its other duels, and make someone else a supervisor to rule on their own. New roles and people's new names aren't logged, and every screen shows today's names.
- A name that's refused is refused with the reason, and if it's taken, a suggestion to add an initial. Someone who is joining hears that once they've given their code, which still works. Someone who can't change their name is told on their Account screen to ask a supervisor.
- A disabled account keeps its name, and so does an invitation until it's withdrawn. Undoing a draw lets its drivers change their names again.
- A supervisor who is added at startup is called "Supervisor", or if that's taken, "Supervisor 2" and so on.

### Before the first run
- A rodeo can't be set for a day that has passed everywhere in the world. Its day doesn't limit when runs are entered.
- A rodeo takes from 2 to 128 drivers. The lineup's order is the seeding, whoever signs up is seeded last, and any byes go to the top seeds.
- Names can be put down or taken off until the draw. A disabled person can't be added, and an invitation can't be withdrawn while that person is in a lineup.

### Runs and results
- Times are in hundredths of a second, from 0.01 to 59:59.99. A run has from 0 to 99 touches.
- The driver on a duel's upper line drives first, on the first truck. The other follows on the second truck. Then they swap trucks, and go in the same order.
- A driver who has asked for a review can still accept the entry, until the supervisor has ruled.
- There are no walkovers. A run that isn't finished, or is forfeited, counts as 99 touches and 59:59.99. The rival still drives both trucks, and can lose even to a driver who has been withdrawn.
- Two drivers who are level on both touches and time have a dead heat, and nobody advances. In its run-off, both drive both trucks again from nothing. Two who have both been withdrawn get none, so a supervisor has to score one of them ahead.
- A protest holds up a run's entry, but not its correction, acceptance or review, or the confirming of a new target.
- A driver is still in until they've lost a duel or the final is official. So a provisional champion can be withdrawn, and stays champion. A withdrawn driver can still protest.

### The marshal's form
- A run that a marshal has begun to time, count or type is kept on their device until it's entered, and its clock runs on through a reload. If someone else enters it first, or its target, driver or truck changes, it's only listed under the duel, until they discard it. But if the truck is renamed while they have the form open, the run is kept, and their first press of "Enter run" is stopped so that they can check the truck.
- A run can't be entered while its clock is running, or while a protest holds it up. The marshal is told why, and the clock and the count stay. Canceling the clock keeps the time that's in the field.
- Until a run is entered, one tap on Undo takes back "Did not finish", even after a reload. It restores the time, the count and a clock that has run on meanwhile. If there was no time or no clock to restore, one that's been taken since stays. A correction or a ruling has Cancel instead.
- If an entry changes while someone has it open to correct or review, any part of the score that they haven't typed in follows it.
- On a phone, the run that a marshal can enter comes first on the duel's screen. If a protest holds it up, that's said boldly above the clock, and the buttons don't move.

### What the screens show
- A home screen lists the person's own duels first, then any that hold a rodeo up, then those that have begun. A card is marked as urgent if it holds a rodeo up, or it's the person's turn to drive or to check an entry.
- From a change of target until the last run is entered, the duel's screen, the big screen and that driver's home screen say that it has changed, even once it's confirmed.
- If a ruling leaves a duel undecided, the next duel's screen is gone until there's a winner again.
- The log gives the old result and the new whenever a ruling changes a total, even if the winner is the same.
- The bracket says "On hold" for a duel that waits for an earlier one's protest, "In review" for one that waits for a supervisor's review, and "Withdrawn" in place of a withdrawn driver's totals.
- The big screen draws up to four rounds, around the latest duel, and names any duel under protest that it has no room for. In a window that's at least 1024 pixels wide, every duel that it draws is wholly in view. Very long names can still push the latest duel's score and target off the bottom.
- The standings go by the round that each driver has reached, then by fewest touches, and then by the seeding, and never by time. Those who are still in come first, and of them, any who haven't driven yet come last.
- The standings leave out a forfeit whenever its score is "Did not finish", even after a ruling. A driver who loses with one is shown as "Withdrew", below the others who went out in that round. Until they lose, they're "Still in".

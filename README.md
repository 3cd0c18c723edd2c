# Forklift Rodeo Duels

A web app for a forklift skills knockout. Two drivers each make one run on each of two trucks. Fewer cones touched wins, and time only breaks a tie.

- A **supervisor** sets up a rodeo, seeds the drivers, makes the draw and rules on reviews and protests. They can put any run right until its result is official, and they declare the final's. They can withdraw a driver who has to leave, whose remaining runs are then *forfeits*, recorded as "Did not finish".
- A **marshal** enters each run, with a stopwatch and a cone counter that suit a phone. If a ruling changes the target, they confirm that the driver has been told.
- A **driver** signs up, accepts each entry or asks for a review, and is told before the last run exactly what they need to win. They can protest any run in their duel until its result is official.
- Everyone sees the bracket and the standings as they change, and there's a big screen for the crowd.

[NOTES.md](NOTES.md) has the rules, and what was decided where [the brief](SPEC.md) is silent.

## Starting it
    ADMIN_EMAIL=you@example.com ADMIN_PASSWORD=a-long-password stet run --watch

Open http://127.0.0.1:8081 and sign in with those, which makes you the first supervisor. Put in your name under Account, and invite a marshal under People. Drivers can join by themselves, unless share/joining.stet says otherwise. `stet run` prints the mail that it would send. It needs Node 22.15 or later, as do the tests.

    stet test     # runs the tests, and with --scripts also opens the built app in Chromium
    stet prove    # proves the claims
    stet accept   # records the stored types, after they change

Start reading at share/scoring.stet and share/heat.stet, which decide a duel. src/state.stet and src/rules.stet say what may be saved, and src/access.stet says who may do what. The screens are in site/src/.

## What's proved, and what's tested
Proved, for any scores:
- A duel is decided only after both drivers have an accepted or reviewed run on each truck.
- Fewer touches always wins, and time only breaks a tie. Neither side of the draw has an advantage in the scoring, and no winner would have lost by touching fewer cones.
- The *target*, which tells the last driver what they need, is exact: a last run wins if it does what the words say, and not otherwise. What those words mean is set down at the end of share/wording.stet.
- Once all four runs are *settled* (accepted or reviewed), a ruling never sets aside a last run that wins. One that doesn't win is set aside if it met the target that its driver was told. Otherwise it stands, unless that target has moved and the supervisor chooses a fresh run.

Proved of entering or correcting a run, accepting it, asking for a review, protesting, ruling, confirming a new target, and starting a run-off:
- Each is refused if that run has changed since the person saw it, even if it was changed back. It's also refused if the run now has another driver, its truck has another name, or a run-off has started. The last run's target counts as part of that run. A confirmation and a run-off go by the last run.
- None is refused if it's up to date, and that person may do it at that point. A supervisor may rule on any entered run until the result is official, but not on the first three while the last is unsettled. A withdrawn driver's run can't be entered, two withdrawn drivers get no run-off, and a duel that has only forfeits takes no protest. This doesn't rule out a panic or a failed disk.
- Each saves the score, the reason or the note that was sent. Accepting leaves the score as it was. A confirmation is of the very target that was shown, and frees the last run.
- Before the last run is entered, a ruling never changes the target unless its form warned that it would.
- A ruling does just what its form said: it leaves that winner, a dead heat or an undecided duel, or it sets the last run aside for that new target. A forfeit whose turn has now come may then decide the duel.
- A ruling answers all of its run's open protests, and is refused unless the supervisor saw just those.

It's proved that a declaration goes through just if it's from a supervisor who isn't driving in the final, and that's decided, isn't yet official, has no open protest, and has the very runs that they saw.

It's proved that a withdrawal goes through just if the driver is still in and not yet withdrawn, and it's from a supervisor who either isn't in that rodeo's draw, or has lost a duel whose result is official. A withdrawal saves its note, and touches no saved run, and no other driver or rodeo.

Those proofs go by what the page says that the person saw. That it shows the target to the right driver, warns of what a ruling would do, and sends just what it showed, is only tested. They're about today's calls in src/runs.stet, src/finals.stet and src/withdrawals.stet, so a new call needs its own.

Forfeits are added whenever a duel is read, and saved with its next change. Proved of adding them:
- It never changes a run that was already entered.
- A run is recorded, as a reviewed "Did not finish", just if it's a withdrawn driver's and its turn has come. The last waits for the other three to be settled, for any protest, and for a new target to be confirmed. None is recorded in a duel that's waiting for an earlier one's protest.
- It closes no protest, confirms or moves no target, makes no final official, and unseats no winner.

It isn't proved that a forfeit is logged, or that adding one leaves the rest of the duel alone: its log, who has already protested, and its counts of run-offs and changed targets. Every duel is read this way, so the rules here about the log, protesting once and out-of-date screens take that on trust.

Proved of every change that anyone saves, and checked again at each one:
- Only a supervisor withdraws a driver, and one who is in that rodeo's draw withdraws nobody until they've lost a duel whose result is official. The driver is still in, and the record of who did it, when and why stays for as long as the rodeo does. Working out who is still in is only tested.
- Nobody makes up a forfeit, or enters a run over one.
- Forfeits alone never make the results before a duel official. That takes an entry, or a ruling on a forfeit.
- Only a marshal or a supervisor enters a run, only its driver accepts or disputes it, and only a supervisor reviews it. Nobody enters or reviews a run in their own duel.
- Only a supervisor changes the score of a run that's been accepted or disputed, and a run that's changed and changed back can be told from one that wasn't.
- Runs are entered in order, the last not until the first three are settled, and they're only cleared after a dead heat. A last run is only set aside by a supervisor outside the duel, once all four are settled, and never if it wins or its target is the one that was told.
- Once a target has changed before the last run, or that run is set aside, no last run is entered until a marshal or supervisor who isn't driving in the duel has confirmed that very target. Nothing else starts that wait.
- The target that a last run was driven to stays on record for as long as that run counts, and nobody loses, or is left in a dead heat, with a last run that meets it. A run-off gets a new target.
- Only a duel's drivers protest, each once for each accepted or reviewed run. A protest is open until a ruling on its run, or until that run is set aside. Meanwhile the last run isn't entered, no run-off starts, the next duel doesn't begin and the final isn't declared, so the result doesn't become official.
- An official result never changes, and a final only becomes official by the declaration of a supervisor who isn't driving in it.
- Each change to a duel takes nothing out of its log, and adds one event, which says whose account made it, when, and what it did to which run. A ruling has a note, and says if it set the last run aside. If it changed the target of a run that's still to be driven, or a finished heat's totals, it has the old and the new. A confirmation has its target. A request for a review or a protest has a reason, which is that driver's own and never changes. How the log is shown is only tested.
- The two trucks aren't given the same name. Once a run has been entered, neither takes a name that the other has had since then, and each renaming is recorded for good. A name that's only nearly the other's isn't refused. Which names count as the same, that a spelling can be mended, and that the renaming shows in each duel's log, is only tested.
- Nobody has a run in a duel unless the draw put them there, or they're still the winner of the duel before it. It's also proved that a winner does get the next place. Where the draw puts each seed is only tested, though for every size from 2 to 128.
- The draw stands once a run has been entered. All that a driver or a marshal can do to a rodeo is join it as the last seed, or leave it, before the draw. That a supervisor has to undo the draw to change the lineup is only tested.
- Nobody is given a name that another account has. Only a supervisor sets someone else's name, or changes that of someone in a drawn lineup or a duel's log. Which names count as the same, and finding who is in a draw or a log, are only tested.
- No person or truck is given a name that has nothing in it that shows, or has a control character or one that changes the direction of text. Finding those characters is only tested, though for every one that Unicode lists.

Those rules are about changes, so they say nothing of rows that an earlier release saved, such as trucks that were renamed before that was recorded, or accounts that already share a name. That a rodeo which an earlier release saw won is official is only tested.

Only the query for a duel's screen can read why a driver asked for a review, or protested. It's proved that its reply or refusal doesn't depend on those words, for anyone but that driver and the supervisors who aren't driving in that duel, whether or not it's decided. That says nothing of timing, and everyone can see that a review was asked for, or a run protested. That no other route gives the words away, and that only supervisors can learn an email address, is tested by playing a scene twice with different secrets.

It's proved that the page doesn't read a score from a form whose clock is running. That the marshal is told why, and keeps the clock and the count, is only tested.

That nobody is in a lineup twice, and that scores and names are within their limits, is checked at run time.

The rest is only tested: that the other changes which are allowed do go through, that nobody is told to wait for a withdrawn driver, that an old screen can't make or undo a draw or delete a rodeo, the screens and how they fit a phone and the big screen, that a marshal's clock and count outlast a reload, a protest, a truck's new name or a stray "Did not finish" and are dropped when the target changes, the standings, reading a typed time, accounts, and what happens in a race, a crash or a lost connection. Protests, rulings and withdrawals are also tried in any order against a plain model, in src/rulings.tests. The proofs take Stet's own store and sign-in on trust.

## Names that look alike
Two names are the same if they differ only in case, spacing and characters that draw nothing. No list of those is complete, since it depends on the font. This app's is Unicode 17's spaces, control and format characters and default ignorable code points, and also U+2800, U+2D7F, U+303F, U+FFFC, U+1107F, U+13441, U+13442, U+16FE4, U+1BC9D and U+1D159. Any other character tells two names apart, even if some device draws it as a blank, as it may a private-use or unassigned one. So do look-alike letters. A supervisor can rename whoever uses one, and `other_blanks` in src/names.stet can take more.

## Page parts
The page uses Stet's look, data_table, sortable, combobox, tabs, menus, dialog, toasts, drafts, avatar and icons. It leaves out two that might have fitted. A zoomable bracket would start too small to read on a phone, so it scrolls instead. The log shows clock times and not relative_time, since officials compare them with a video. The driver to withdraw is chosen in a plain select and not the combobox, so that a phone's keyboard doesn't cover the dialog.

## Putting it online
Stet's pages are experimental, and `stet doc KNOWN.pages` lists their known bugs.

For a hosting service, run `stet release --verify --target x86_64-linux-gnu` and then `stet deploy docker`, which adds a Dockerfile and out/backup. Ship everything in out/, and give it these settings. `stet doc DEPLOY BACKUPS` has the rest.
- HOST=0.0.0.0 serves other machines, and PORT is 8080 by default. HOSTS lists the names that people call it by, separated by commas, such as notes.example.com or a router's nas.lan or nas.fritz.box. The server refuses any other, apart from an address or a local name such as localhost.
- STET_BEHIND_PROXY=https says that a proxy in front of it handles TLS. With no proxy, as on a local network, set it to `none`. Passwords and cookies then travel unencrypted.
- DATA is the folder that it saves in, which has to be on a disk that lasts. After the first start, set DATA_THERE=1, so that it won't start empty if that disk is missing. Back it up with `out/backup --from FOLDER --to NEW_FOLDER`, and never with cp.
- ADMIN_EMAIL and ADMIN_PASSWORD add a supervisor. Use an address that's yours, since its mail can reset the password. Supervisors can demote or disable each other. If none can sign in, a new address adds another.
- SMTP is the mail relay's HOST:PORT, and SMTP_LOGIN is user:password@HOST if it needs a login. MAIL_FROM is the sender's address, and SITE_URL is where a mail's links lead.

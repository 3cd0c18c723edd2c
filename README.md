# Forklift Rodeo Duels

A web app for a forklift skills knockout. Two drivers each make one run on each of two trucks. Fewer cones touched wins, and time only breaks a tie.

- A **supervisor** sets up a rodeo, seeds the drivers, makes the draw and rules on reviews.
- A **marshal** enters each run, with a stopwatch and a cone counter that suit a phone.
- A **driver** signs up, accepts each entry or asks for a review, and is told before the last run exactly what they need to win.
- Everyone sees the bracket and the standings as they change, and there's a big screen for the crowd.

[NOTES.md](NOTES.md) has the rules, and what was decided where [the brief](SPEC.md) is silent.

## Starting it
    ADMIN_EMAIL=you@example.com ADMIN_PASSWORD=a-long-password stet run --watch

Open http://127.0.0.1:8081 and sign in with those, which makes you the first supervisor. Put in your name under Account, and invite a marshal under People. Drivers can join by themselves, unless share/joining.stet says otherwise. `stet run` prints the mail that it would send. It needs Node 22.15 or later, as do the tests.

    stet test     # runs the tests, and with --scripts also opens the built app in Chromium
    stet prove    # proves the claims
    stet accept   # records the stored types, after they change

Start reading at share/scoring.stet and share/heat.stet, which decide a duel. src/state.stet and src/rules.stet say what may be saved, and src/access.stet says who may do what. The screens are in site/src/.

## What's proved, and what's tested
Proved, for any scores:
- A duel is decided only after both drivers have an accepted or reviewed run on each truck.
- Fewer touches always wins, and time only breaks a tie. Neither side of the draw has an advantage in the scoring, and no winner would have lost by touching fewer cones.
- The last run wins if it meets its target, and not otherwise. Putting that target into words is only tested.

Proved of Accept:
- It only succeeds if the entry still has the score and the revision that the driver was shown. That a fair Accept does succeed is only tested.

Proved of every change to the saved data, and checked again at each one:
- Only a marshal or a supervisor enters a run, only its driver accepts or disputes it, and only a supervisor reviews it. Nobody enters or reviews a run in their own duel.
- Only a supervisor changes the score of a run that's been accepted or disputed, and every change to a run gives it a new revision.
- The last run isn't entered until the first three are settled, and runs are only cleared after a dead heat.
- A decided duel never changes, and a duel's log only grows.
- Nobody drives in a duel unless the draw put them there or they won the duel before it. Where the draw puts each seed is only tested, though for every size from 2 to 128.
- The draw stands once a run has been entered. Until the draw, all that a driver can do to a rodeo is join or leave it.

One function can read why a driver asked for a review, and it's proved to tell only that driver and the supervisors. That nobody is in a lineup twice is checked at each change.

The rest is only tested: that the changes which are allowed do go through, the screens, the standings, reading a typed time, accounts, and what happens in a race, a crash or a lost connection. The proofs take Stet's own store and sign-in on trust.

## Page parts
The page uses Stet's look, data_table, sortable, combobox, tabs, menus, dialog, toasts, avatar and icons. It leaves out two that might have fitted. A zoomable bracket would start too small to read on a phone, so it scrolls instead. The log shows clock times and not relative_time, since officials compare them with a video.

## Putting it online
Stet's pages are experimental, and `stet doc KNOWN.pages` lists their known bugs.

For a hosting service, run `stet release --verify --target x86_64-linux-gnu` and then `stet deploy docker`, which adds a Dockerfile and out/backup. Ship everything in out/, and give it these settings. `stet doc DEPLOY BACKUPS` has the rest.
- HOST=0.0.0.0 serves other machines, and PORT is 8080 by default. HOSTS lists the names that people call it by, separated by commas, such as notes.example.com or a router's nas.lan or nas.fritz.box. The server refuses any other, apart from an address or a local name such as localhost.
- STET_BEHIND_PROXY=https says that a proxy in front of it handles TLS. With no proxy, as on a local network, set it to `none`. Passwords and cookies then travel unencrypted.
- DATA is the folder that it saves in, which has to be on a disk that lasts. After the first start, set DATA_THERE=1, so that it won't start empty if that disk is missing. Back it up with `out/backup --from FOLDER --to NEW_FOLDER`, and never with cp.
- ADMIN_EMAIL and ADMIN_PASSWORD add a supervisor. Use an address that's yours, since its mail can reset the password. Supervisors can demote or disable each other. If none can sign in, a new address adds another.
- SMTP is the mail relay's HOST:PORT, and SMTP_LOGIN is user:password@HOST if it needs a login. MAIL_FROM is the sender's address, and SITE_URL is where a mail's links lead.

# Forklift Rodeo Duels

This is a web app for running a forklift skills knockout, which it calls a *rodeo*. Drivers meet in pairs, and in each *duel* both make one run on each of two trucks. Whoever touches fewer cones goes through, and time only breaks a tie.

- A **marshal** times each run and enters it, with a stopwatch and a cone counter that suit a phone.
- A **driver** accepts each entry or asks for a review, and can protest a run until the result is official. Before a duel's last run, its driver is shown a *target*, which is exactly what they need to win.
- A **supervisor** sets up the rodeo, makes the draw, rules on reviews and protests, and declares the champion. They can withdraw a driver who has to leave, whose remaining runs are then *forfeits*, recorded as "Did not finish".

Everyone sees the bracket and the standings as they change, and there's a big screen for the crowd. [NOTES.md](NOTES.md) has the rules in full.

## Running a first rodeo
You need Stet, and Node 22.15 or later. Start the server in this folder:

    ADMIN_EMAIL=you@example.com ADMIN_PASSWORD=a-long-password stet run --watch

Then open http://127.0.0.1:8081. This example has four people, so give each a browser profile of their own, or sign out and in as they take turns.

1. Mo, Ann and Bo each press **Create an account**, fill in an address such as mo@example.com, their name and a password, and press **Join**. No mail is sent yet, so each copies their code from the server's terminal, and presses **Join** again.
2. Sign in with the address and the password in the command, which are the first supervisor's. Under **People**, open the menu in Mo's row and choose **Make marshal**.
3. Under **Rodeos**, press **New rodeo**. Call it Dock Day, choose today, name the trucks Toyota and Linde, and press **Create rodeo**.
4. In **Add a driver**, pick Ann and then Bo, and press **Make the draw**. Drivers can also put their own names down.
5. Mo, Ann and Bo open **Ann v Bo** from their home screens. For each of the first three runs below, Mo fills in the time and the cones touched and presses **Enter run**, and its driver presses **Accept**.

   | Run | Driver | Truck | Time | Cones touched |
   |-|-|-|-|-|
   | 1 | Ann | Toyota | 60.0 | 1 |
   | 2 | Bo | Linde | 70.0 | 0 |
   | 3 | Ann | Linde | 62.0 | 0 |
   | 4 | Bo | Toyota | 75.0 | 0 |

6. Bo's screen now says "To win, you need", and gives two ways: "A clean run, in any time" and "1 touch, in 0:51.99 or quicker".
7. Mo enters run 4, and Bo accepts it. The screen says "Bo is the provisional champion" and "Bo wins on touches, 0 to 1, despite the slower time."
8. You open **Ann v Bo**, and press **Declare the result official** and then **Declare it**. The screen says "Bo is the champion".

A supervisor can also invite people under **People**. To let nobody join without that, edit share/joining.stet.

## Working on it
    stet test     # runs the tests, and with --scripts also opens the built app in Chromium
    stet prove    # proves the claims
    stet accept   # records the stored types, after they change

Start reading at share/scoring.stet and share/heat.stet, which decide a duel. [AGENTS.md](AGENTS.md) says where the rest is.

## What's proved, and what's tested
These are proved for any scores:
- A duel is decided only once all four runs are accepted or reviewed. Fewer touches always wins, and time only breaks a tie.
- The target is exact, so a last run wins if it does what the words say, and not otherwise.
- A forfeit is only recorded for a withdrawn driver, in its turn. It changes no run that was entered, and loses no protest, run-off or line of the log.

These are proved of every change that the server saves, even by a call that's added later:
- Only a marshal or a supervisor enters a run, only its driver accepts it, and only a supervisor reviews it. Nobody enters or reviews a run in their own duel.
- Nobody loses with a last run that meets the target that they were told. If a ruling changes the target first, that run waits until the new one is confirmed.
- Nobody has a run in a duel that they haven't reached, and the draw stands once a run has been entered.
- No result becomes official while it's under protest, and an official result never changes.
- Each change to a duel is logged, with who made it and when, and nothing leaves the log.
- Only a supervisor withdraws a driver, and never from a rodeo that the supervisor could still win.
- No two accounts, and no rodeo's two trucks, are given the same name. Which names count as the same is only tested.

Two more things are proved of today's calls. One that acts on a run is refused if that run has changed since the person saw it, and so is a declaration if the final has. And what a duel's screen is sent doesn't depend on the reason for a review or a protest, except for its writer and the supervisors who aren't driving in that duel.

The screens are only tested, including that they show each target to the right driver, and send back just what they showed. So are the marshal's clock, where the draw puts each seed, who is still in, the standings, the logging of a forfeit, accounts, who can learn an email address, and what happens in a race, a crash or a lost connection. The example above is tested too, in src/example.tests.

The proofs take Stet's own store and sign-in on trust, and say nothing of rows that an earlier release saved. `stet prove --list-claims` lists every claim, including the smaller ones that aren't given here.

## Names that look alike
Two names are the same if they differ only in case, spacing and characters that draw nothing. No list of those is complete, since it depends on the font. This app's is Unicode 17's spaces, control and format characters and default ignorable code points, and also U+2800, U+2D7F, U+303F, U+FFFC, U+1107F, U+13441, U+13442, U+16FE4, U+1BC9D and U+1D159. Any other character tells two names apart, even if some device draws it as a blank, as it may a private-use or unassigned one. So do look-alike letters, and an added full stop. A supervisor can rename whoever uses one, and `other_blanks` in src/names.stet can take more.

## Page parts
The page uses Stet's look, data_table, sortable, combobox, tabs, menus, dialog, toasts, drafts, avatar and icons. It leaves out two that might have fitted. A zoomable bracket would start too small to read on a phone, so it scrolls instead. The log shows clock times and not relative_time, since officials compare them with a video. The driver to withdraw is chosen in a plain select and not the combobox, so that a phone's keyboard doesn't cover the dialog.

## Putting it online
Stet's pages are experimental, and `stet doc KNOWN.pages` lists their known bugs.

For a hosting service, run `stet release --verify --target x86_64-linux-gnu` and then `stet deploy docker`, which adds a Dockerfile and out/backup. Ship everything in out/, and give it these settings. `stet doc DEPLOY BACKUPS` has the rest.
- HOST=0.0.0.0 serves other machines, and PORT is 8080 by default. HOSTS lists the names that people call it by, separated by commas, such as notes.example.com or a router's nas.lan or nas.fritz.box. The server refuses any other, apart from an address or a local name such as localhost.
- STET_BEHIND_PROXY=https says that a proxy in front of it handles TLS. With no proxy, as on a local network, set it to `none`. Passwords and cookies then travel unencrypted.
- DATA is the folder that it saves in, which has to be on a disk that lasts. After the first start, set DATA_THERE=1, so that it won't start empty if that disk is missing. Back it up with `out/backup --from FOLDER --to NEW_FOLDER`, and never with cp.
- ADMIN_EMAIL and ADMIN_PASSWORD add a supervisor. Use an address that's yours, since its mail can reset the password. Supervisors can demote or disable each other. If none can sign in, a new address adds another.
- SMTP is the mail relay's HOST:PORT, and SMTP_LOGIN is user:password@HOST if it needs a login. MAIL_FROM is the sender's address, and SITE_URL is where a mail's links lead.

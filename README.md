# Group Draw

Group Draw is a web app in which an amateur soccer federation draws up to sixteen teams into groups, one ball at a time. Club secretaries enter their teams. An official sorts the teams into pots of similar strength, and limits how many from one region may share a group. Each group gets one team from each pot.

Each press of the button draws a team at random, and puts it in the first group that still allows a complete draw, so the last teams are never left stranded. Anyone can watch live without an account, read why a group was skipped, and replay the draw.

## Running your first draw
You need Stet, and Node 22.15 or later. Start the server from this folder:

    ADMIN_EMAIL=you@example.com ADMIN_PASSWORD=first-ball-at-seven stet run --watch

That creates an admin's account, and saves everything in the folder data/. The first build takes a little while. Once it prints `Open http://127.0.0.1:8081`, open that address, and draw four teams into two groups:

1. Click "Sign in or join", and sign in as `you@example.com` with the password `first-ball-at-seven`.
2. Click "New tournament". Name it `Spring Cup`, and choose 2 groups and 2 pots.
3. Type `North` as the first region, and use "Add a region" for `South` and then `East`. Leave each limit at 1 team, and click "Create and open entries".
4. On the Teams tab, enter `Ayr` from North, `Bath` from South, `Crewe` from East and `Derby` from South. Click "Enter team" after each.
5. On the Pots tab, click "Pot 1" beside Ayr and Bath, and "Pot 2" beside Crewe and Derby. The page now says that a complete draw is possible.
6. On the Draw tab, click "Draw ball 1", and then "Freeze and draw". From here on, the entries can't change and no ball can be redrawn.
7. Click "Draw ball 2", "Draw ball 3" and "Draw ball 4". The page explains each group that a team skips.
8. Click "Download the groups", which saves `Spring Cup.csv`.

Bath and Derby are both from South, so they never share a group. If Ayr came out first, the file reads as follows. If Bath did, the two groups are the other way around.

    Group,Pot,Team,Region,Contact,Email
    "A","1","Ayr","North","Admin","you@example.com"
    "A","2","Derby","South","Admin","you@example.com"
    "B","1","Bath","South","Admin","you@example.com"
    "B","2","Crewe","East","Admin","you@example.com"

Press Ctrl-C to stop the server.

## Running a real one
In a real draw, each club's secretary joins and enters their own team. They join with a code that's mailed to them, and on your own machine `stet run` prints that mail. An admin makes someone an official under People, in the account menu. Any admin can demote or disable another. If the teams don't fill the groups, an official can give some groups a bye, which leaves them one team smaller.

The downloaded file says who entered each team. An official's file has everyone's name and email address, a secretary's has only their own, and a visitor's has none. A name that looks like a formula, such as `=1+1`, has an apostrophe before it, so that a spreadsheet won't run it.

## After a late withdrawal
Before the first ball, an official can make up for a missing team with a bye:
1. See that the team is withdrawn on the Teams tab.
2. On the Conditions tab, tick the group that will be one team smaller, and save. Its bye is in the last pot.
3. If the team wasn't in the last pot, that pot now has one too many. On the Pots tab, move one of its teams to the pot that's short.
4. Check that the page says that a complete draw is possible.

Byes need three pots or more, a group has one at most, and at least one group has none. If that leaves no way, change the number of groups or pots too. To let another team in after all, untick the bye. From the first ball on, no team can withdraw and no bye can change.

## What it can't detect
- Unsaved changes to the conditions stop the first ball only for the official who made them, in the browser that holds them. Changes on another device hold nothing up, so the draw starts with the saved conditions.
- A draw can't be repeated under the same title, but a repeat under a different title can't be detected. Nor can one club that enters under two different names.
- Case is ignored in the names of teams, regions and tournaments. The letters i, I, İ and ı count as one, and so do the marks ' ‘ ’, and the marks " “ ”. Other accents and punctuation tell names apart, even where capitals drop an accent, so `ΑΡΗΣ` can be entered beside `Άρης`.
- Names that look the same in two alphabets count as different. So "Ayr" with a Cyrillic A can be entered beside "Ayr", and an official has to notice.
- A name such as `April 25` is downloaded as it was typed, so a spreadsheet may take it for a date.

## What's proved
Stet's prover shows that these hold for every input, and not just for the ones that a test tries.

**The draw never gets stuck.** A draw is called ready exactly when it can be completed and no two of its teams or regions have alike names, and no other draw can start. Once it has begun, it can always be completed. The server accepts an official's press for the next ball of a ready or begun draw, if their screen is up to date, and the last ball is their own or three seconds old.

**The groups obey the rules.** A fresh random number picks each ball from all the teams that are left in the first pot that has any. That team goes to the first group that allows a complete draw, and the reason that's saved for each skipped group is true. No group is ever over a region's limit. Each ends with exactly one team from each pot, except that a group with a bye gets none from the last.

**No ball is drawn twice or taken back.** A press draws just the ball that it's for, and nothing if that ball is already out. Each ball records who pressed for it and when, and two in a row from different accounts are saved at least three seconds apart. From the first ball on, the teams, the conditions and the earlier balls don't change, and the tournament isn't deleted.

**Entries stay as they were made.** Nobody enters a team under another's account. A secretary changes only their own teams, and gives none a pot. A team loses its pot if its secretary changes its name or region, or if that pot is removed, and through no other edit of an entry or of the conditions. Retyping the regions in another order moves no team. No tournament takes a title like another's, or has more than sixteen places, more teams than places, a team outside its regions or pots, or byes that break the rules under "After a late withdrawal".

**People are sent the real draw, and no private names.** Visitors are sent the saved teams and conditions, and every ball in order. The download is made from a list that has each team once, in its own pot and group, and there's such a list exactly when the draw is complete. None of the queries that are listed in src/privacy.stet gives a visitor or a secretary anyone else's name, so a new query has to be added there. Looking up a team's contact gives the address only to that person or an official.

The proofs end at what the server sends, so they say nothing of the page. They trust Stet's store and sign-in, and the server's clock and random numbers. They don't say how long a request takes, and they rule out an internal error only in choosing and placing a team, short of running out of stack.

Three more rules aren't proved, but the server checks them at each save, and refuses a change that breaks one. No two teams or regions in a tournament share an id, which the proofs rely on. None of them takes another's name. And only an official sets someone else's name. In data from an earlier release, the server checks at its start that each tournament fits its format, and that each begun draw can be completed. It doesn't check old balls, titles or frozen names again.

## What's only tested
**The page and the accounts.** Everything on the screen is only tested, and so are joining, signing in and the list of tournaments. That includes two rules that only the page can keep. Clicks on two screens within three seconds draw one team, even on one account or a bad network, and no draw starts from a device that holds unsaved conditions.

**The words and the names.** The sentences about skipped groups, and about why a draw can't start, are compared with a slow, plain model on generated draws. Which names count as alike, or as blank, is tried with each of Unicode's spaces, hidden characters and letters that have a case. Tests also show that valid entries, edits, titles and byes are accepted, and that the teams in a pot are equally likely.

**Addresses and the file.** It's only tested that email addresses, and who entered each team, reach nobody but that person and officials, and that no reply to a change gives away a name. So are the file's name and cells, its apostrophes, and that each team has the right contact beside it. The tests read the file with CSV readers, and not with a spreadsheet.

**Races, crashes and speed.** Tests race presses against each other, the first ball against changes, and rivals for a last place or a title. Each runs with some two hundred timings or more, which isn't every order. Others lose replies, crash the server, or start it on old data. test/largest_draw.py checks that a ball takes less than a second, in some of the slowest layouts that a search found.

## Changing the program
NOTES.md has the rules, and AGENTS.md has advice for a programmer. Start reading at src/tournament.stet, which has the data, and src/state.stet, which has the rules for saving it. The draw is built up in board, lookahead, placement and draw.stet, and the page is in site/. These two commands check the proofs and run the tests, and the second also needs Chromium and Python 3:

    stet prove --thorough
    stet test --thorough --scripts

Of Stet's own parts, the page uses the starter's look, data_table, sortable, drafts, tabs, dialog, menus, toasts, avatar and icons. It leaves out combobox, since a region is one of a few and has a limit beside its name, and the byes are at most eight letters to tick; shortcuts, since a stray key shouldn't draw a ball; and tooltips, since the reasons have to be readable on a phone or a projector. The groups and the log of balls are lists and not data tables, because their order is the draw's.

## Putting it online
Stet's pages are experimental. Once a bye has been saved, a release from before byes won't start on the data.

For a hosting service, run `stet release --verify --target x86_64-linux-gnu` and then `stet deploy docker`, which adds a Dockerfile and out/backup. `stet help deploy` lists the other kinds of host. Ship everything in out/, and give it these settings.
- HOST=0.0.0.0 serves other machines, and PORT is 8080 by default. HOSTS lists the names that people call it by, separated by commas, such as notes.example.com or a router's nas.lan or nas.fritz.box. The server refuses any other, apart from an address or a local name such as localhost.
- STET_BEHIND_PROXY=https says that a proxy in front of it handles TLS. With no proxy, as on a local network, set it to `none`. Passwords and cookies then travel unencrypted.
- DATA is the folder that it saves in, which has to be on a disk that lasts. After the first start, set DATA_THERE=1, so that it won't start empty if that disk is missing. Back it up with `out/backup --from FOLDER --to NEW_FOLDER`, and never with cp.
- ADMIN_EMAIL and ADMIN_PASSWORD add an admin. Choose a password of your own, and use an address that's yours, since its mail can reset the password. If no admin can sign in, a new address adds another.
- SMTP is the mail relay's HOST:PORT, and SMTP_LOGIN is user:password@HOST if it needs a login. MAIL_FROM is the sender's address, and SITE_URL is where a mail's links lead.

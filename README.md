# Group Draw

An amateur soccer draw for up to sixteen teams, revealed one ball at a time. Club secretaries enter their teams, and officials sort them into pots and set each region's limit. Each press draws a team and puts it in the first group that still allows a complete draw. Anyone can watch live, read why groups were skipped, and replay the draw. NOTES.md has the rules.

    ADMIN_EMAIL=you@example.com ADMIN_PASSWORD=… stet run --watch

Open http://127.0.0.1:8081, sign in as that admin, and choose New tournament. Anyone else joins as a secretary, with a code that's mailed to them, and `stet run` prints that mail. The admin makes officials under People. Admins can demote or disable each other. This needs Node 22.15 or later.

    stet prove --thorough
    stet test --thorough --scripts    # also needs Chromium and Python 3

Start reading at src/tournament.stet, which has the data, and src/state.stet, which has the rules. The draw is built up in board, lookahead, placement and draw.stet. The page is in site/.

## What's proved
These hold for every mutation, and the store also checks them at each save:
- A draw that has begun can always be completed, so an impossible one never starts.
- No group is ever over a region's limit, and when every team has been drawn, each group has exactly one from each pot.
- A save adds at most one ball. Its team hasn't been drawn before, comes from the first pot that has any left, and goes to the first group that allows a complete draw.
- The reason that's saved for each skipped group is true. Putting it into words is only tested.
- From the first ball on, the teams and conditions don't change, no ball is changed or removed, and the tournament isn't deleted.
- A secretary changes only their own entries and chooses no pot, and nobody enters a team in another's name.

It's also proved that the look-ahead finds a way to finish whenever there is one, and that the server calls a draw ready only if it can be completed.

## What's only tested
- That two presses together draw one team, including with lost replies, crashes and restarts.
- That a draw which is possible is allowed to start, and that the reasons given against one are right.
- That each team in a pot is as likely, given fair random numbers. Visitors have to trust the server for those.
- That teams fit the format and have different names. The store checks this at each save.
- Who can see people's names and addresses, the accounts, how long a ball takes, and everything on the page.

## Stet's parts
The page uses the starter's look, data_table, sortable, tabs, dialog, menus, toasts, avatar and icons. It leaves out combobox, since a region is one of a few and has a limit beside its name; shortcuts, since a stray key shouldn't draw a ball; and tooltips, since the reasons have to be readable on a phone or a projector. The groups and the log of balls are lists and not data tables, because their order is the draw's.

## Putting it online
Stet's pages are experimental, and `stet doc KNOWN.pages` lists their known bugs.

For a hosting service, run `stet release --verify --target x86_64-linux-gnu` and then `stet deploy docker`, which adds a Dockerfile and out/backup. Ship everything in out/, and give it these settings. `stet doc DEPLOY BACKUPS` has the rest.
- HOST=0.0.0.0 serves other machines, and PORT is 8080 by default. HOSTS lists the names that people call it by, separated by commas, such as notes.example.com or a router's nas.lan or nas.fritz.box. The server refuses any other, apart from an address or a local name such as localhost.
- STET_BEHIND_PROXY=https says that a proxy in front of it handles TLS. With no proxy, as on a local network, set it to `none`. Passwords and cookies then travel unencrypted.
- DATA is the folder that it saves in, which has to be on a disk that lasts. After the first start, set DATA_THERE=1, so that it won't start empty if that disk is missing. Back it up with `out/backup --from FOLDER --to NEW_FOLDER`, and never with cp.
- ADMIN_EMAIL and ADMIN_PASSWORD add an admin. Use an address that's yours, since its mail can reset the password. If no admin can sign in, a new address adds another.
- SMTP is the mail relay's HOST:PORT, and SMTP_LOGIN is user:password@HOST if it needs a login. MAIL_FROM is the sender's address, and SITE_URL is where a mail's links lead.

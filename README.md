# Group Draw

An amateur soccer draw for up to sixteen teams, revealed one ball at a time. Club secretaries enter their teams, and officials sort them into pots and set each region's limit. If the teams don't fill the groups, some groups get a bye. Each press draws a team and puts it in the first group that still allows a complete draw. Anyone can watch live, read why groups were skipped, and replay the draw. NOTES.md has the rules.

Once a draw is complete, "Download the groups" on its Draw tab saves them as a CSV file for a spreadsheet. An official's file has the name and email address of whoever entered each team, a secretary's has only their own, and a visitor's has none. A name that looks like a formula has an apostrophe before it. A name such as `April 25` is written as typed, so a spreadsheet may take it for a date.

    ADMIN_EMAIL=you@example.com ADMIN_PASSWORD=… stet run --watch

Open http://127.0.0.1:8081, sign in as that admin, and choose New tournament. Anyone else joins as a secretary, with a code that's mailed to them, and `stet run` prints that mail. The admin makes officials under People. Admins can demote or disable each other. This needs Node 22.15 or later.

    stet prove --thorough
    stet test --thorough --scripts    # also needs Chromium and Python 3

Start reading at src/tournament.stet, which has the data, and src/state.stet, which has the rules. The draw is built up in board, lookahead, placement and draw.stet. The page is in site/.

## After a late withdrawal
Before the first ball, an official can make up for a missing team with a bye:
1. See that the team is withdrawn on the Teams tab.
2. On the Conditions tab, tick the group that will be one team smaller, and save. Its bye is in the last pot.
3. If the team wasn't in the last pot, that pot now has one too many. On the Pots tab, move one of its teams to the pot that's short.
4. Check that the page says that a complete draw is possible.

Byes need three pots or more, a group has one at most, and at least one group has none. If that leaves no way, change the number of groups or pots too. To let another team in after all, untick the bye. From the first ball on, no team can withdraw and no bye can change.

## What it can't detect
- Unsaved changes to the conditions stop the first ball only for the official who made them, in the browser that holds them. Changes on another device hold nothing up, so the draw starts with the saved conditions.
- A draw can't be repeated under the same title, but a repeat under a different title can't be detected.
- Names that look the same in two alphabets count as different. So "Ayr" with a Cyrillic A can be entered beside "Ayr", and an official has to notice.
- Case is ignored in teams, regions and titles, and i, I, İ and ı count as one letter, ' ‘ ’ as one mark, and " “ ” as another. Other accents and punctuation still count, even where capitals drop an accent, so `ΑΡΗΣ` can be entered beside `Άρης`.

## What's proved
These hold for every change that the server can make, and are also checked at each save (src/state.stet):
- A draw that has begun can always be completed, so an impossible one never starts.
- No draw begins while two of its teams, or two of its regions, have names that count as the same.
- No group is ever over a region's limit, and a group with a bye never gets a team from the last pot. In a finished draw, each group has exactly one team from each pot, but for its bye.
- Balls are drawn one at a time. Each is a team that hasn't been drawn before, from the first pot that has any left, and it goes to the first group that allows a complete draw.
- Each group that a ball skipped has a saved reason, and that reason is true. If a bye kept the team out, that's the reason. The sentence that visitors read is only tested.
- Each ball records which account pressed for it, and when the server saved it.
- If two balls in a row are from different accounts, they're saved at least three seconds apart. The clicks may have been closer than that, if the second was slow to arrive.
- From the first ball on, the teams, byes and other conditions don't change, no ball is changed or removed, and the tournament isn't deleted.
- A secretary changes only their own entries, and gives no team a pot. If they change a team's name or region, it loses its pot.
- Nobody enters a team under someone else's account.
- No save gives a region, new or renamed, a name that counts as the same as one that only other regions had before it, if it or one of those has teams. So retyping the regions in another order moves no team.
- No tournament is given a title that counts as the same as another's.
- A tournament never has more teams than places, more than sixteen places, or a team outside its regions or pots. Byes don't count as places.
- A group has one bye at most, at least one group has none, and there are no byes with fewer than three pots.

These are proved of the code that does each job:
- The look-ahead finds a way to finish whenever there is one. A draw that hasn't begun is called ready exactly when it can be completed and has no two names alike.
- Changing the byes or other conditions costs no team its pot, unless that pot is removed.
- Editing a team costs no team its pot, unless a secretary has changed its name or region. Saving an entry unchanged changes nothing.
- Each press is for one numbered ball, and draws nothing if that ball is already out. A press that's accepted draws just that ball, and a fresh random number picks its team from all those left in the pot.
- The draw never gets stuck: the server accepts an official's press for the next ball of a ready or begun draw. Their screen has to be up to date, and the last ball has to be their own or three seconds old.
- Visitors are sent the saved teams and conditions, and every saved ball in order, with its team, its group, its time and the groups that it skipped.
- The download is made from a list that has each team once, in its own pot and the group that it was drawn into, ordered by group and then by pot. There's such a list exactly when every team has been drawn. Writing it out as a file is only tested.
- Looking up a contact for the download gives that person's email address to them or an official, and a blank to anyone else. That the file has the right contact beside each team, and shows no others, is only tested.
- Nothing that a visitor or a secretary can look at or download gives away another person's name. This covers the queries that are listed in src/privacy.stet, so a new one has to be added there. Keeping email addresses private, and who entered each team, is only tested.

Where the proofs stop:
- Which names and titles count as the same is only tested. Nothing can tell that two different names stand for one club.
- They end at what the server sends, and say nothing of the page.
- They trust Stet's store and sign-in, and the server's clock and random numbers. Visitors have to trust the server for those too.
- They don't say how long a request takes, or rule out its ending in an internal error. Only choosing and placing a team is proved free of such errors, short of running out of stack.
- They tell teams and regions apart by their ids. That no two share an id is checked at each save, and not proved.
- When the server starts, it checks that each tournament from an earlier release fits its format, and that a draw that has begun can be completed. It doesn't check old balls or titles again, nor the names in a draw that has begun.

## What's checked at each save, and not proved
- No two of a tournament's teams or regions share an id, and none takes another's name.
- Only an official sets someone else's name.

## What's only tested
- The sentences about skipped groups, and those against a draw, with any offer of byes. Both are compared with a plain model (src/model.tests): the first on generated draws of every format, and the second on possible and impossible conditions with up to nine places. Each is tried with byes and without.
- Calls at the same time: presses by two or three officials, the last place, a bye against the last entry, a title, and the first ball against a change of limit, pot, region, bye or format, a withdrawal or a deletion. Each runs with some two hundred timings or more, which isn't every order.
- That clicks on two screens within three seconds draw one team, on one account or two, even if a screen has just opened the draw or its requests are late, lost or repeated. The page sees to that, since the proved rule goes by accounts and by when each press reaches the server. So a screen that opens a begun draw waits three seconds.
- That no draw starts from a device that holds that official's unsaved changes to its conditions. The page sees to that too, since the server never hears of them.
- That a press draws one team through lost replies, crashes and restarts.
- That valid entries, edits, titles, renamed regions and byes are accepted, that a removed group takes its bye with it, and that each of the store's rules refuses a bad change.
- Which names count as the same, or as blank. That's tried with each of Unicode's spaces, controls and ignorable characters, and each letter that has a case.
- That the server starts on old data that has alike names or titles, and that the names can be mended. Also that a draw from before there were byes opens with none, and can be finished.
- That each team in a pot is as likely, given fair random numbers.
- That no mutation's reply gives away a name, and that no reply gives an email address, or who entered a team, to anyone but that person or an official.
- That officials see the right address beside each team.
- The downloaded file's name and cells, its rows for byes, and that downloading changes nothing that's saved. Also that a name that looks like a formula has an apostrophe before it. The tests read the file with CSV readers, and not with a spreadsheet.
- That a ball, or a check of whether the draw can start, takes less than a second. test/largest_draw.py times some of the slowest layouts that a search found, which isn't every layout.
- The accounts, the list of tournaments, and everything on the page.

## Stet's parts
The page uses the starter's look, data_table, sortable, drafts, tabs, dialog, menus, toasts, avatar and icons. It leaves out combobox, since a region is one of a few and has a limit beside its name, and the byes are at most eight letters to tick; shortcuts, since a stray key shouldn't draw a ball; and tooltips, since the reasons have to be readable on a phone or a projector. The groups and the log of balls are lists and not data tables, because their order is the draw's.

## Putting it online
Stet's pages are experimental, and `stet doc KNOWN.pages` lists their known bugs. Once a bye has been saved, a release from before byes won't start on the data.

For a hosting service, run `stet release --verify --target x86_64-linux-gnu` and then `stet deploy docker`, which adds a Dockerfile and out/backup. Ship everything in out/, and give it these settings. `stet doc DEPLOY BACKUPS` has the rest.
- HOST=0.0.0.0 serves other machines, and PORT is 8080 by default. HOSTS lists the names that people call it by, separated by commas, such as notes.example.com or a router's nas.lan or nas.fritz.box. The server refuses any other, apart from an address or a local name such as localhost.
- STET_BEHIND_PROXY=https says that a proxy in front of it handles TLS. With no proxy, as on a local network, set it to `none`. Passwords and cookies then travel unencrypted.
- DATA is the folder that it saves in, which has to be on a disk that lasts. After the first start, set DATA_THERE=1, so that it won't start empty if that disk is missing. Back it up with `out/backup --from FOLDER --to NEW_FOLDER`, and never with cp.
- ADMIN_EMAIL and ADMIN_PASSWORD add an admin. Use an address that's yours, since its mail can reset the password. If no admin can sign in, a new address adds another.
- SMTP is the mail relay's HOST:PORT, and SMTP_LOGIN is user:password@HOST if it needs a login. MAIL_FROM is the sender's address, and SITE_URL is where a mail's links lead.

# Reviews

## 2027-01-08, at 242921b
One small bug, about names. Nothing wrong was found in the draw, in saved data or in who may see what.

### What was tried
All of it was on the built server, and the pages were in Chromium.
- 16,450 random layouts over the formats, with and without byes, against a separate solver. It agreed on which were possible, on every ball of the 15,909 that were, and on each downloaded file. The slowest ball or check took 16 ms.
- Racing presses, a double click, a held key, a repeated request, and a killed server during a draw that a visitor was watching.
- Two people editing the same conditions or team, an old draft over a newer save, a region removed or the last place taken under an open form, and pot moves on a slow network.
- Visitors, secretaries and officials asking for what isn't theirs, sessions that end with a page open, and 264 accounts.
- Odd names and titles in the forms and the download, and sixteen of the longest names on a desktop and a phone.

This machine has no spreadsheet, so the file was only read with a CSV reader.

### Bugs
**1. A Turkish name in capitals counts as another name, so a team can be entered twice and a draw repeated under its title.**
- **Input:** In a tournament of 2 groups of 2 called `Şehir Kupası`, one secretary enters `Beşiktaş` and another enters `BEŞİKTAŞ`. An official fills the other two places, sets the pots and draws. They then create `ŞEHİR KUPASI`.
- **Right answer:** The second entry and the second title are refused, as `ÉVRY` is beside `Évry`. Each pair is one name in small letters and in capitals. NOTES.md says that two names "that differ only in case" count as the same, and that titles are compared as names are.
- **What it did:** Both teams were accepted, the page said "Ready for the first ball", and they were frozen and drawn into Groups A and B. `ŞEHİR KUPASI` was created, and listed above the finished `Şehir Kupası`. `Kasımpaşa` and `KASIMPAŞA` were both accepted too.

### For the owner to decide
These aren't counted as bugs. Most are gaps that README.md or NOTES.md names.
1. **Two clicks 1.3 seconds apart can still draw two teams.** One official draws a ball. Another comes over from the Teams tab, and clicks 1.3 s after the first. If that request takes 2 s to arrive, it draws a second team, which can't be undone. If both screens use one account, it does so on a fast network too. README.md names this gap, but SPEC.md makes no exception. Should the rule hold here too?
2. **Names that look the same can both be entered.** `St Mary's` and `St Mary’s` were both accepted, as teams and as titles, and phones often type the second. Should they count as one? You've already accepted the two like cases, which behave as README.md says: `Ayr` with a Cyrillic A, and a repeat under a title such as `Şehir Kupası.` with a full stop.
3. **Names that look like dates aren't protected in the download.** `April 25`, `1 May`, `Mar-04` and `True` get no apostrophe, though `12/3` does. A spreadsheet is likely to turn them into dates or TRUE, and NOTES.md promises an apostrophe for a name that it would turn into a number. This needs trying in a spreadsheet.
4. **The apostrophe changes some harmless names in the download.** `+35 Vets` is written as `'+35 Vets`, and `Ayr;-Reserves` as `Ayr;'-Reserves`. That bears on the open question in NOTES.md about `'=1+1`.
5. **A visitor's download has empty Contact and Email columns, and nothing says why.** An official whose session has ended gets that file too. The only sign is "Sign in or join" at the top of the page. That bears on the other open question in NOTES.md.
6. **One stranger can take every place.** A newly joined account entered all four teams of a tournament, and a club was then refused. You've allowed that, and an official can withdraw them.
7. **With byes, a reason for a skip can be too long to follow.** In 7 groups of 2 or 3, one sentence named 15 teams, and said "only Groups A, B, C, D, E, F and G", which is all of them. Is a shorter reason wanted?

## 2027-01-08, second review, at 970d5b9
No new bug was found. The code hasn't changed since the review above, so its bug and its seven points still stand.

### What was tried
This review looked where the first didn't. All of it was on the built server, and the pages were in Chromium.
- **Upgrades.** Data was saved by builds of c474a06, 00e05ab and 24a3ca6, with draws finished, half drawn and not begun, and with alike titles or names where the release allowed them. Every ball and reason was kept, and the draws were finished and downloaded, but for one that was rightly held up by alike names. A page that was left open saved its conditions, and asked for a reload before it would draw.
- **Accounts.** Inviting someone twice, joining while invited, used and replaced links, a reset for a disabled account, two admins demoting each other 200 times, and restarts with another ADMIN_EMAIL.
- **Mail.** A relay that was down across a restart, and one that refused, deferred or hung on some addresses. The other addresses still got their mail.
- **The page.** Other people's changes during a drag, an open editor or a confirmation. Also double clicks on the pots, people and regions, the keyboard, touch, Back between two live draws, a press while offline, a frozen tab, nine tabs, odd addresses, Hebrew and Arabic names, dark mode and printing.
- **Slow layouts.** A search that kept and varied the slowest layouts ran 9,690 draws in ten formats. The slowest ball took 0.14 s, with five servers running.
- **Damaged data.** A second server on one folder was refused, and so was a log that was emptied, halved or had a bit flipped. With only its last 400 bytes cut off, the server started without the last ball, and logged a warning. README.md already says not to back up with cp.

`stet release` passed, but its `--verify` and `stet deploy docker` need tools that this machine lacks, so out/backup wasn't tried. There's still no spreadsheet here.

### For the owner to decide
These aren't counted as bugs. The first matters most, since it can't be undone.
1. **An official who forgets Save can freeze the old conditions without seeing a warning.** In 4 groups of 4 with five North teams, an official changed North's limit from 2 to 1 and didn't save. Beside that form, the page still said "A complete draw is possible with these pots and limits", which was true only of the saved ones. They opened the Draw tab and started, and two groups ended with two North teams each. The notice of the unsaved change was at the foot of the page, over 400 pixels below the window, and "Start the draw?" didn't mention it. A bye that was moved but not saved was frozen in its old group too. Should the first ball ask about unsaved conditions?
2. **Retyping the regions in another order moves their teams.** The form can't reorder regions, so an official typed South over North and North over South. It was saved with no warning, and Ayr, entered from North, was then from South. A secretary who had chosen North just before it was renamed Islands was entered from Islands. Should renaming a region that has teams ask first?
3. **Nobody can correct a name or an email address once they've joined.** The first admin is always called "Admin". These now go into the download as whom to write to, and a team can't be handed to a club's new secretary. Is that enough?
4. **An invitation that the relay refuses looks like one that was sent.** The invitation succeeds, and only the server's log says that the mail was given up on. One that does arrive says "You're invited", with a link, but not to what or by whom.
5. **A title of more than about 240 bytes may not download.** In headless Chromium on Linux, a title of 80 emoji saved no file, and one of 80 Chinese characters saved only the first time. The likely cause is the limit on a file name's length. A browser with a window wasn't tried, and may shorten the name or ask for another.

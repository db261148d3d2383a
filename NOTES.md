# Notes

## Open questions
None.

## Rules that always hold
Who may see and do what:
- A **visitor** needs no account. They see every tournament, its teams, pots and groups, and why each group was skipped. They change nothing.
- Anyone who joins is a **secretary**. A secretary also enters teams, as many as there are places for, and edits or withdraws their own. They never touch another's team, choose a pot or give a bye.
- An **official** also creates tournaments, sets their format, byes, regions, limits and pots, edits or withdraws any team, and draws the balls.
- An **admin** is an official who also gives out roles.
- A person's name and email address, and which teams they entered, reach only that person and officials, on the screen or in a file.
- Nobody enters a team in someone else's name.

The entries:
- A tournament never has more teams than places, or more than sixteen places, and each team is from one of its regions.
- **Alike names.** No tournament takes a title like another's, even when two officials save together. No team or region takes a name like another's in its tournament, and no draw begins while two of them are alike. Names are alike if they differ only in spacing, in hidden characters, or as README.md says under "What it can't detect".
- No save gives a region, new or renamed, the name that another had before that save, if either has teams.
- **Byes.** A bye fills its group's slot in the last pot, however many pots there are, so that group never gets a team from that pot. It isn't a place or a ball, has no region and counts toward no limit. A group has one at most, at least one group has none, and they need three pots or more. Giving, moving or removing one changes no team's pot.
- A team never keeps its pot through a change of its name or region, unless an official made the change.
- From the first ball on, nothing about a tournament changes but its draw, and it can't be deleted.

The draw:
- A draw is allowed to start if its teams fill every place, it can be completed, and it has no alike names. No other starts, and everyone can read why beforehand.
- No draw starts from a device that holds that official's unsaved changes to its conditions.
- Each press draws one team at random, from the first pot that still has any. That team goes to the first group that still allows a complete draw, and the ball records who pressed for it and when.
- No group ever has two teams from one pot, or more from a region than its limit. No team is left without a group, and every group ends with one team from each pot, but for its bye.
- **Presses that come together** draw only one team. They're together if they're for the same ball, or come within three seconds from two officials or from two screens, even on one account or a slow network. So a screen refuses a press for three seconds after another's ball has appeared on it. It also does so after it opens or reloads a begun draw, and then says that it has just opened. It doesn't wait after a ball of its own, even if it has shown another tab since.
- Visitors see the balls as they were drawn, and every reason that they read is true.
- A team that has been drawn is never drawn again, moved or put back, and a draw that has begun can't be called off.
- In every format, a ball or a check of whether the draw can start takes less than a second.

The download:
- The file has every team exactly once, in the group that it was drawn into.
- Downloading changes nothing that's saved.
- No name in the file is run as a formula.

## Other rules
Preparing a draw:
- A tournament has 2 to 8 groups, 2 to 8 pots, and 1 to 16 regions. Each region has its own limit, which starts at 1.
- Places go to whoever enters first.
- A name loses its extra spaces of any kind, and any character that changes the direction of text, and is otherwise shown as it was typed. One with nothing to see is refused.
- A tournament may keep its title or change its case, and deleting or retitling it frees the title. The refusal of a title that's taken gives that title.
- Alike teams or regions that an earlier release saved are reported to everyone, by name, with the other things that stop the draw. A draw that had already begun with them carries on to its end, and two tournaments that were saved with one title can be edited and drawn.
- A team whose secretary changes its name or region has no pot until an official chooses again, even if they change it back. The edit form says so beforehand. An official's edit keeps the pot, and so does a save that changes nothing.
- A format can't have fewer places than there are entries, and a region with teams can't be removed. If a pot is removed, its teams need another. If a group is removed, so is its bye, and a save drops a bye for any group that the format doesn't have.
- A region's teams follow it when it's renamed, and keep their pots, and a later save may use its old name. A refusal to pass a name on gives that name. A region whose new name is like its old one hasn't been renamed.
- An unsaved tournament, change of conditions or new entry is kept on that device, for that account, until it's saved or discarded.
- While a tournament's conditions have unsaved changes in any of the browser's tabs, its first ball's button is disabled, with the reason beside it and a way to save or discard them. The Conditions tab then says that its check is of the saved conditions. A change that's put back by hand doesn't count, and later balls aren't held up.
- The first ball is refused if the teams or conditions have changed since the official saw them.

What people are shown:
- Everyone sees each bye in its group, before the draw, during it and in the replay, and the heading and the list give the true sizes, as in "4 groups of 3 or 4". If the last pot has more teams than there are groups without a bye, they read how many it has and how many it takes. The report of missing teams offers byes only if all of those byes would be allowed. A team that a bye keeps out of a group is given that as the reason, even if a regional limit would too.
- The Teams tab shows officials the name and email address of whoever entered each team, also after the first ball. An official's own name there is "You". The Draw tab shows neither.
- A secretary's teams are starred in the draw. An official's aren't, since their screen may be on a projector.
- From the last ball on, everyone's Draw tab has "Download the groups", also during a replay. The file is named for the tournament. Its columns are Group, Pot, Team, Region, Contact and Email, and its rows go by group and then by pot. A bye's row has only its group and pot, and every row has six cells.
- In the file, an apostrophe also goes before a formula that directly follows a comma, a semicolon or a quotation mark in a name, in case the spreadsheet splits cells there. Some names in figures get one too, such as `007`.

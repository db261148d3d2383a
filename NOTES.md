# Notes

## Open questions
None.

## Rules that always hold
Who may see and do what:
- A **visitor** needs no account. They see every tournament, its teams, pots and groups, and why each group was skipped. They change nothing.
- Anyone who joins is a **secretary**. A secretary also enters teams, as many as there are places for, and edits or withdraws their own. They never touch another's team, choose a pot or give a bye.
- An **official** also creates tournaments, sets their format, byes, regions, limits and pots, edits or withdraws any team, and draws the balls.
- An **admin** is an official who also gives out roles.
- A person's name and email address, and which teams they entered, reach only that person and officials, on the screen or in a file.
- Nobody enters a team in someone else's name.

The entries:
- No tournament takes a title that another has, even when two officials save together.
- A tournament never has more teams than places, or more than sixteen places. A bye isn't a place.
- A group has one bye at most, at least one group has none, and byes need three pots or more.
- Giving, moving or removing a bye changes no team's pot.
- Each team is from one of its tournament's regions. No team or region takes another's name, and no draw begins while two of its teams or regions share one.
- No save gives a region, new or renamed, the name that another had before that save, if either has teams.
- A team's name is never taken twice in a tournament, whatever its case or the shape of its apostrophes.
- A team never keeps its pot through a change of its name or region, unless an official made the change.
- From the first ball on, nothing about a tournament changes but its draw, and it can't be deleted.

The draw:
- The teams have to fill every place. A bye fills its group's slot in the last pot, and that group never gets a team from that pot.
- A bye isn't a ball, has no region and counts toward no limit.
- A draw that can't be completed never starts, and everyone can read why beforehand. One that can be completed, and has no two names alike, is allowed to start.
- No draw starts from a device that holds that official's unsaved changes to its conditions.
- Each press draws one team at random, from the first pot that still has any.
- That team goes to the first group that still allows a complete draw.
- No group ever has two teams from one pot, or more from a region than its limit.
- No team is ever left without a group, and every group ends with one team from each pot, but for its bye.
- Two officials who press together draw only one team, and each ball records who pressed for it and when.
- Clicks on two screens within three seconds draw only one team, even on one account, and however recently either opened the Draw tab.
- Visitors see the balls as they were drawn, and every reason that they read is true.
- A team that has been drawn is never drawn again, moved or put back, and a draw that has begun can't be called off.
- In every format, a ball or a check of whether the draw can start takes less than a second.

The download:
- The file has every team exactly once, in the group that it was drawn into.
- Downloading changes nothing that's saved.
- No name in the file is run as a formula.

## Other rules
- A tournament has 2 to 8 groups, 2 to 8 pots, and 1 to 16 regions. Each region has its own limit, which starts at 1.
- Names lose their extra spaces of any kind, and any character that changes the direction of text. One with nothing to see is refused, and two that differ only in case or in hidden characters count as the same. The letters i, I, İ and ı count as one, and so do the marks ' ‘ ’, and the marks " “ ”. Other accents and punctuation still count, and a name is shown as it was typed. Names that look the same in two alphabets count as different.
- Alike teams or regions that an earlier release saved are reported to everyone, by name, with the other things that stop the draw. A draw that had already begun with them carries on to its end.
- Titles are compared as names are, and the refusal gives the title. A tournament may keep its own or change its case, and deleting or retitling it frees the title. Two that an earlier release saved with one title can still be edited and drawn.
- Places go to whoever enters first.
- A team whose secretary changes its name or region has no pot until an official chooses again, even if they change it back. The edit form says so beforehand. An official's edit keeps the pot, and so does a save that changes nothing.
- A format can't have fewer places than there are entries, and a region with teams can't be removed. If a pot is removed, its teams need another.
- A region's teams follow it when it's renamed, and keep their pots, and a later save may use its old name. A refusal to pass a name on gives that name. A region whose name still counts as the same hasn't been renamed.
- An official gives byes by the group's letter, as one of the conditions. They're always in the last pot, however many pots there are. Removing a group removes its bye, and so a save drops a bye for any group that the format doesn't have.
- The last pot takes one team for each group without a bye. If it has too many, everyone reads how many it has and how many it takes.
- The report of missing teams says that byes could fill their places only if all of those byes would be allowed.
- A team from the last pot that passes a group with a bye is given the bye as the reason, even if a regional limit would also keep it out.
- Everyone sees each bye in its group, before the draw, during it and in the replay. The heading and the list give the true sizes, as in "4 groups of 3 or 4".
- Two presses count as together if they're for the same ball, or are by different officials within three seconds. A page also refuses a press for three seconds after a ball from any other screen has appeared on it, so that a slow network can't draw the two apart.
- A screen that opens a begun draw, or is reloaded, refuses a press for three seconds, and says that it has just opened. It doesn't wait after a ball of its own, even if it has shown another tab since.
- The first ball is refused if the teams or conditions have changed since the official saw them.
- An unsaved tournament, change of conditions or new entry is kept on that device, for that account, until it's saved or discarded.
- While a tournament's conditions have unsaved changes in any of the browser's tabs, its first ball's button is disabled, with the reason beside it and a way to save or discard them. The Conditions tab then says that its check is of the saved conditions. A change that's put back by hand doesn't count, and later balls aren't held up.
- The Teams tab shows officials the name and email address of whoever entered each team, also after the first ball. An official's own name there is "You". The Draw tab shows neither.
- A secretary's teams are starred in the draw. An official's aren't, since their screen may be on a projector.
- From the last ball on, everyone's Draw tab has "Download the groups", also during a replay. It saves the finished draw as a CSV file that's named for the tournament.
- The file's columns are Group, Pot, Team, Region, Contact and Email, and its rows go by group and then by pot. A bye's row has only its group and pot, and every row has six cells.
- Contact and Email are those of whoever entered the team, and are empty if the person who downloads may not see them.
- A name that a spreadsheet would run, such as `=1+1`, has an apostrophe put before it. So does a formula that directly follows a comma, a semicolon or a quotation mark in a name, in case the spreadsheet splits cells there. Some names in figures get one too, such as `007`, but a name such as `April 25` is written as typed.

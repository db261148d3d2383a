// Setting up a scene's tournaments on its server, and reading them back. Each `id` is a
// tournament's.
import calls { Edit, ExportCall, Seen }
import server/scenarios { TestClient, anonymous }
import ../../share/choices { Count, Details, Entry, Region, Title }
import ../drawing
import ../entries
import ../following { Coverage, Lineup, PublicTeam }
import ../organizing
import ../tournament { Team, Tournament }
import ./cups { cup_details, cup_of, lettered }
import ./users { signed_in }

// These save what they're given.

// Has the admin create this tournament, with its teams in their pots and no balls, and returns its
// id. A scene's first tournament keeps its title, and the rest are numbered.
pub fn save_cup(cup: Tournament, entered_by: [TestClient] = []) -> Text {
  var details = copy cup.details
  count = titles().size
  if count > 0 { details.title = "{details.title} {count + 1}" }
  admin = signed_in("admin")
  id = admin.send(Server.organizing.create(details))
  save_teams(admin, id, cup.teams, entered_by: entered_by)
  id
}

pub fn save_cup_of(pots: [Str], byes: Str = "") -> Text { save_cup(cup_of(pots, byes: byes)) }

pub fn save_empty_cup(group_count: Count, pot_count: Count, byes: Str = "") -> Text {
  save_cup(Tournament { details: cup_details(group_count, pot_count, byes: byes) })
}

// `entered_by` has who enters each of the first teams. The official enters the rest, and gives them
// all their pots.
pub fn save_teams(official: TestClient, id: Str, teams: [Team], entered_by: [TestClient] = []) {
  for at, team in teams {
    entered =
      enter_team(entered_by.get(at) else official, id, team.entry.name, team.entry.region_id)
    official.send(Server.organizing.set_pot(id, Seen.of(entered), team.pot))
  }
}

pub fn enter_team(secretary: TestClient, id: Str, name: Str, region_id: Int) -> PublicTeam {
  secretary.send(Server.entries.enter(id, Entry { name, region_id }))
  copy (coverage_of(id).lineup.teams.last() else panic("it wasn't entered"))
}

// Edits the team at this position, from a screen that's up to date.
pub fn edit_team(editor: TestClient, id: Str, at: Int, make_edit: fn(edit Entry)) {
  team = copy coverage_of(id).lineup.teams[at]
  var edited = copy team.entry
  make_edit(edit edited)
  _ = editor.send(Server.entries.update(id, team.id, Edit.of(team.entry, edited)))
}

// Presses for each of these balls in turn, counting from 1.
pub fn draw_balls(official: TestClient, id: Str, from: Int = 1, through: Int) {
  for number in from..=through { official.send(press_for(id, number)) }
}

// These only make a call, for a test to send.

pub fn press_for(id: Str, number: Int) -> ExportCall<()> {
  Server.drawing.press(Seen.of(coverage_of(id).lineup), number)
}

pub fn creating_titled(title: Title) -> ExportCall<Text> {
  Server.organizing.create(Details { ..cup_details(2, 2), title })
}

// Edits the details from a screen that shows this lineup.
pub fn editing_details(seen: Lineup, make_edit: fn(edit Details)) -> ExportCall<Details> {
  var edited = copy seen.details
  make_edit(edit edited)
  Server.organizing.update(seen.id, Edit.of(seen.details, edited))
}

pub fn retitling(id: Str, title: Title) -> ExportCall<Details> {
  editing_details(coverage_of(id).lineup, it => { it.title = title })
}

pub fn giving_byes(id: Str, groups: Str) -> ExportCall<Details> {
  editing_details(coverage_of(id).lineup, it => { it.byes = lettered(groups) })
}

// Types these over the regions' names, in order, and adds a region for each that's left over.
pub fn naming_regions(id: Str, typed: [Str]) -> ExportCall<Details> {
  editing_details(coverage_of(id).lineup, it => {
    it.regions = List.filled_by(typed.size, at => Region {
      id: it.regions.get(at)?.id else (100 + at),
      name: typed[at],
    })
  })
}

// These read what anyone can see.

pub fn coverage_of(id: Str) -> Coverage { anonymous().send(Server.following.coverage(id)) }

pub fn obstacles_to(id: Str) -> List<Text> { coverage_of(id).obstacles.map(it => it.text) }

pub fn drawn_names(id: Str) -> List<Text> {
  coverage = coverage_of(id)
  coverage.balls.map(ball => Text(coverage.lineup.teams[ball.team].entry.name))
}

// Newest first.
pub fn titles() -> List<Text> {
  anonymous().send(Server.following.list()).map(summary => Text(summary.details.title))
}

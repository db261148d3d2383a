// A tournament as it's saved. It's small, so it's one row, and a rule can see all of it at once.
import ./board { Board, Entrant }
import ./names
import ./placement { Placement }

pub const max_teams = 16

// A form shows the message that follows each `where`.
pub type Title = Text
  where not it.is_blank() and it.char_count() <= 80, "Enter a name of up to 80 characters."

pub type Name = Text
  where not it.is_blank() and it.char_count() <= 40, "Enter a name of up to 40 characters."

pub type Notice = Text where it.char_count() <= 160, "Keep this to 160 characters."
pub type Count = Int where 2 <= it <= 8, "Choose a number from 2 to 8."
pub type Limit = Int where 1 <= it <= 8, "Choose a limit from 1 to 8."

// At most `limit` of a region's teams may share a group.
pub data Region { key id: Int, name: Name, limit: Limit = 1 }

// What officials decide. A group has one team from each pot, so `pot_count` is also its size.
pub data Details {
  title: Title,
  notice: Notice = "",
  group_count: Count = 4,
  pot_count: Count = 4,
  regions: List<Region>,
}

pub fn Details.places(self) -> Int { @group_count * @pot_count }

pub fn Details.region(self, id: Int) -> read Region? {
  @regions.first_where(region => region.id == id)
}

// What a secretary decides.
pub data Entry { name: Name, region_id: Int }

// Pots are numbered from 0, and `pot` is none until an official has chosen one.
pub data Team { id: Text, entry: Entry, secretary_id: Text, pot: Int? = none }

// One press of the button. `team` is a position among the teams, which the first ball has frozen.
pub data Ball { team: Int, placement: Placement, official_id: Text, drawn_at: Moment }

// One official's ball can reach another's screen just as their finger comes down, and their press
// is then for the next ball. So a press that comes this close counts as made together with the
// first.
const together_within = 3s

pub fn Ball.is_together_with(self, official_id: Str, now: Moment) -> Bool {
  official_id != @official_id and @drawn_at - together_within < now < @drawn_at + together_within
}

pub data Tournament { details: Details, teams: List<Team> = [], balls: List<Ball> = [] }

pub fn Tournament.has_begun(self) -> Bool { not @balls.is_empty() }

pub fn Tournament.pot_size(self, pot: Int) -> Int { @teams.count(team => team.pot == pot) }

pub fn Tournament.group_of(self, team: Int) -> Int? {
  @balls.first_where(ball => ball.team == team)?.placement.group
}

// Before the draw, a team that has no pot is in one that doesn't exist.
pub fn Tournament.board(self) -> Board {
  Board {
    group_count: @details.group_count,
    limits: @details.regions.map(region => Size(region.limit)),
    teams: List.filled_by(@teams.size, at => Entrant {
      pot: @teams[at].pot else -1,
      region: @details.regions.find_where(region => region.id == @teams[at].entry.region_id)
        else -1,
      group: @group_of(at),
    }),
  }
}

pub fn Tournament.region_of(self, team: Team) -> Region {
  @details.region(team.entry.region_id) else panic("a team's region can't be removed")
}

// The rules for one tournament that hold before its draw as well as during it.
pub fn Tournament.is_well_formed(self) -> Bool {
  @teams.size <= @details.places() <= max_teams
    and @teams.all(team => @details.region(team.entry.region_id) is not none)
    and @teams.all(team => 0 <= (team.pot else 0) < @details.pot_count)
    and names.first_repeat(@details.regions.map(region => Text(region.name))) is none
    and names.first_repeat(@teams.map(team => Text(team.entry.name))) is none
}

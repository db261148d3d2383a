// A tournament as it's saved. It's small, so it's one row, and a rule can see all of it at once.
import ../share/choices { Details, Entry, Region, max_teams }
import ../share/pressing { together_within }
import ./board { Board, Entrant }
import ./names
import ./placement { Placement }

// Pots are numbered from 0, and `pot` is none until an official has chosen one.
pub data Team { id: Text, entry: Entry, secretary_id: Text, pot: Int? = none }

// One press of the button. `team` is a position among the teams, which the first ball has frozen.
pub data Ball { team: Int, placement: Placement, official_id: Text, drawn_at: Moment }

pub fn Ball.is_together_with(self, official_id: Str, now: Moment) -> Bool {
  official_id != @official_id and @drawn_at - together_within < now < @drawn_at + together_within
}

pub data Tournament { details: Details, teams: List<Team> = [], balls: List<Ball> = [] }

pub fn Tournament.has_begun(self) -> Bool { not @balls.is_empty() }

pub fn Tournament.title_key(self) -> Text { names.key_of(@details.title) }

pub fn Tournament.team_names(self) -> List<Text> { @teams.map(team => Text(team.entry.name)) }

pub fn Tournament.region_names(self) -> List<Text> { @details.regions.map(it => Text(it.name)) }

pub fn Tournament.has_distinct_names(self) -> Bool {
  names.repeats(@team_names()).is_empty() and names.repeats(@region_names()).is_empty()
}

pub fn Tournament.pot_size(self, pot: Int) -> Int { @teams.count(team => team.pot == pot) }

pub fn Tournament.has_teams_from(self, region_id: Int) -> Bool {
  @teams.any(team => team.entry.region_id == region_id)
}

pub fn Tournament.group_of(self, team: Int) -> Int? {
  @balls.first_where(ball => ball.team == team)?.placement.group
}

// Before the draw, a team that has no pot is in one that doesn't exist.
pub fn Tournament.board(self) -> Board {
  Board {
    group_count: @details.group_count,
    limits: @details.regions.map(region => Size(region.limit)),
    teams: List.filled_by(@teams.size, at => Entrant {
      pot: @teams[at].pot else -1,
      region: @details.regions.find_where(region => region.id == @teams[at].entry.region_id)
        else -1,
      group: @group_of(at),
    }),
    last_pot: @details.pot_count - 1,
    byes: @details.byes.map(group => Int(group)),
  }
}

pub fn Tournament.region_of(self, team: Team) -> Region {
  @details.region(team.entry.region_id) else panic("a team's region can't be removed")
}

// The rest are the rules for one tournament that hold before its draw as well as during it.
pub fn Tournament.fits_its_format(self) -> Bool {
  // This has NOTES.md's sixteen and three, and not the constants that the code uses.
  spec byes = @details.byes
  claim result
    == (@teams.size <= @details.group_count * @details.pot_count - byes.size <= 16
      and byes.size < @details.group_count
      and (every group in byes {
        group < @details.group_count
          and byes.count(other => other == group) == 1
          and @details.pot_count >= 3
      })
      and every team in @teams {
        (any region in @details.regions { region.id == team.entry.region_id })
          and if team.pot is some(pot) { 0 <= pot < @details.pot_count }
      })

  @teams.size <= @details.places() <= max_teams
    and @details.has_valid_byes()
    and @teams.all(team => @details.region(team.entry.region_id) is not none)
    and @teams.all(team => 0 <= (team.pot else 0) < @details.pot_count)
}

// The other rules find a team or a region by its id. So with a repeated one, a secretary could take
// another team's pot, or a region could show a limit that the draw ignores.
pub fn Tournament.has_distinct_ids(self) -> Bool {
  @details.regions.all(region => @details.regions.count(other => other.id == region.id) == 1)
    and @teams.all(team => @teams.count(other => other.id == team.id) == 1)
}

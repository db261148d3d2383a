// A slow, plain version of SPEC.md's rules, for tests to compare with. It reads a tournament's
// teams and details, and shares no code with Board or the look-ahead.
import ../share/choices { Region }
import ./tournament { Team, Tournament }

pub data Seating { regions: List<Region>, groups: List<List<Team>> }

pub fn Seating.new(cup: Tournament) -> Seating {
  Seating {
    regions: cup.details.regions,
    groups: List.filled(cup.details.group_count, List<Team>()),
  }
}

pub fn Seating.home_of(self, team: Team) -> Region {
  @regions.filter(region => region.id == team.entry.region_id)[0]
}

pub fn Seating.pot_mates(self, team: Team, group: Int) -> List<Team> {
  @groups[group].filter(other => other.pot == team.pot)
}

pub fn Seating.neighbors(self, team: Team, group: Int) -> List<Team> {
  @groups[group].filter(other => other.entry.region_id == team.entry.region_id)
}

pub fn Seating.open_groups(self, team: Team) -> List<Int> {
  List.filled_by(@groups.size, group => Int(group)).filter(group => {
    @pot_mates(team, group).is_empty() and @neighbors(team, group).size < @home_of(team).limit
  })
}

pub fn Seating.seating(self, team: Team, group: Int) -> Seating {
  var next = copy self
  next.groups[group].push(team)
  next
}

pub fn Seating.can_seat(self, teams: [Team]) -> Bool {
  team = teams.first() else return true
  @open_groups(team).any(group => @seating(team, group).can_seat(teams[1..]))
}

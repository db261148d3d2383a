// A slow, plain version of SPEC.md's rules, for tests to compare with. It reads a tournament's
// teams and details, and shares no code with Board or the look-ahead.
import ../share/choices { Region }
import ./tournament { Team, Tournament }

// `sizes` says how many teams each group ends with. It takes them from that many of the first pots.
pub data Seating { regions: List<Region>, groups: List<List<Team>>, sizes: List<Int> }

pub fn Seating.new(cup: Tournament) -> Seating {
  Seating {
    regions: cup.details.regions,
    groups: List.filled(cup.details.group_count, List<Team>()),
    sizes: List.filled_by(cup.details.group_count, group => {
      cup.details.pot_count - cup.details.byes.count(bye => bye == group)
    }),
  }
}

pub fn Seating.meets_a_bye(self, team: Team, group: Int) -> Bool {
  team.pot is some(pot) and pot >= @sizes[group]
}

pub fn Seating.home_of(self, team: Team) -> Region {
  @regions.filter(region => region.id == team.entry.region_id)[0]
}

pub fn Seating.pot_mates(self, team: Team, group: Int) -> List<Team> {
  @groups[group].filter(other => other.pot == team.pot)
}

pub fn Seating.neighbors(self, team: Team, group: Int) -> List<Team> {
  @groups[group].filter(other => other.entry.region_id == team.entry.region_id)
}

pub fn Seating.open_groups(self, team: Team) -> List<Int> {
  List.filled_by(@groups.size, group => Int(group)).filter(group => {
    not @meets_a_bye(team, group)
      and @pot_mates(team, group).is_empty()
      and @neighbors(team, group).size < @home_of(team).limit
  })
}

pub fn Seating.seating(self, team: Team, group: Int) -> Seating {
  var next = copy self
  next.groups[group].push(team)
  next
}

pub fn Seating.can_seat(self, teams: [Team]) -> Bool {
  team = teams.first() else return true
  @open_groups(team).any(group => @seating(team, group).can_seat(teams[1..]))
}

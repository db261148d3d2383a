// A draw reduced to what its rules depend on. Teams, pots, regions and groups are numbered from 0.

// `group` is none until the team has been placed.
pub data Entrant { pot: Int, region: Int, group: Int? = none }

// `limits` says how many teams from each region may share a group. The groups in `byes` get no team
// from `last_pot`.
pub data Board {
  group_count: Size,
  limits: List<Size>,
  teams: List<Entrant>,
  last_pot: Int,
  byes: List<Int>,
}

pub fn Board.has_bye(self, group: Int, pot: Int) -> Bool { pot == @last_pot and @byes.has(group) }

// How many teams the group takes from the pot.
pub fn Board.share(self, group: Int, pot: Int) -> Int {
  if @has_bye(group, pot) { 0 } else { 1 }
}

pub fn Board.limit(self, region: Int) -> Size { @limits.get(region) else 0 }

pub fn Board.from_pot(self, group: Int, pot: Int) -> Int {
  @teams.count(team => team.group == group and team.pot == pot)
}

pub fn Board.from_region(self, group: Int, region: Int) -> Int {
  @teams.count(team => team.group == group and team.region == region)
}

// No group has two teams from one pot, a team where it has a bye, or more from a region than its
// limit.
pub spec fn Board.is_legal(self) -> Bool {
  (every team in @teams {
    if team.group is some(group) { 0 <= group < @group_count }
  })
    and (every group: Int {
      every pot: Int { @from_pot(group, pot) <= @share(group, pot) }
    })
    and (every group: Int {
      every region: Int { @from_region(group, region) <= @limit(region) }
    })
}

pub fn Board.keeps_the_rules(self) -> Bool {
  claim result == @is_legal()

  @teams.all(team => {
    group = team.group else return true
    0 <= group < @group_count
      and @from_pot(group, team.pot) <= @share(group, team.pot)
      and @from_region(group, team.region) <= @limit(team.region)
  })
}

// `later` is this board with more teams placed, and none moved.
pub spec fn Board.leads_to(self, later: Board) -> Bool {
  later.group_count == @group_count
    and later.limits == @limits
    and later.last_pot == @last_pot
    and later.byes == @byes
    and later.teams.size == @teams.size
    and every i in 0..@teams.size { @teams[i].leads_to(later.teams[i]) }
}

spec fn Entrant.leads_to(self, later: Entrant) -> Bool {
  later.pot == @pot and later.region == @region and (@group is none or later.group == @group)
}

// Whether the group can take this team now. It doesn't look ahead.
pub fn Board.has_room(self, team: Int, group: Int) -> Bool {
  require 0 <= team < @teams.size

  Entrant { pot, region, .. } = @teams[team]
  @from_pot(group, pot) < @share(group, pot) and @from_region(group, region) < @limit(region)
}

// Both groups can take as many more from this team's pot, and as many more from its region.
pub fn Board.are_alike_for(self, team: Int, one: Int, other: Int) -> Bool {
  require 0 <= team < @teams.size

  Entrant { pot, region, .. } = @teams[team]
  @share(one, pot) - @from_pot(one, pot) == @share(other, pot) - @from_pot(other, pot)
    and @from_region(one, region) == @from_region(other, region)
}

pub fn Board.placing(self, team: Int, group: Int) -> Board {
  require 0 <= team < @teams.size

  var next = copy self
  next.teams[team] = Entrant { ..@teams[team], group }
  next
}

pub fn Board.is_finished(self) -> Bool { @teams.all(team => team.group is not none) }

pub fn Board.is_waiting(self, team: Int) -> Bool {
  0 <= team < @teams.size and @teams[team].group is none
}

// These come pot by pot, which keeps a search short. A pot that has byes comes first, since its
// teams have the fewest groups to choose from.
pub fn Board.waiting(self) -> List<Int> {
  claim every team: Int { result.has(team) == @is_waiting(team) }

  var found = List<Int>()
  for team, entrant in @teams {
    if entrant.group is none { found.push(team) }
  }

  found.sort_by(team => (@byes.is_empty() or @teams[team].pot != @last_pot, @teams[team].pot))
  found
}

// A team can be placed legally in just the groups that have room for it.
pub proof fn room_keeps_it_legal(board: Board, team: Int, group: Int) {
  require board.is_waiting(team)
  require 0 <= group < board.group_count and board.is_legal()
  claim board.placing(team, group).is_legal() == board.has_room(team, group)
}

// Taking teams off a legal board leaves it legal.
pub proof fn earlier_is_legal(earlier: Board, later: Board) {
  require earlier.leads_to(later) and later.is_legal()
  claim earlier.is_legal()
}

// Placing one team where a legal ending has it is allowed, and still leads to that ending.
pub proof fn step_toward(start: Board, team: Int, group: Int, ending: Board) {
  require start.leads_to(ending) and ending.is_legal()
  require start.is_waiting(team)
  require ending.teams[team].group == group
  claim 0 <= group < start.group_count and start.has_room(team, group)
  claim start.placing(team, group).is_legal() and start.placing(team, group).leads_to(ending)

  earlier_is_legal(start, ending)
  earlier_is_legal(start.placing(team, group), ending)
  room_keeps_it_legal(start, team, group)
}

// If a pot has a team for each group that takes one, and no two of them meet, none goes without.
pub proof fn every_group_is_filled(ending: Board, pot: Int, group: Int) {
  require ending.is_legal() and ending.is_finished() and 0 <= group < ending.group_count
  require every bye in ending.byes { ending.byes.count(other => other == bye) == 1 }
  require ending.teams.count(team => team.pot == pot)
    == shares_before(ending, pot, ending.group_count)
  claim ending.from_pot(group, pot) == ending.share(group, pot)

  at_most_one_each(ending, pot, group, ending.group_count)
  prove placed_before(ending.teams, pot, ending.group_count)
    == ending.teams.count(team => team.pot == pot)
}

// How many of a pot's teams the groups before `end` take.
pub spec fn shares_before(board: Board, pot: Int, end: Int) -> Int {
  if pot == board.last_pot { end - board.byes.count(bye => 0 <= bye < end) } else { end }
}

// How many of a pot's teams are in the groups before `end`.
spec fn placed_before(teams: [Entrant], pot: Int, end: Int) -> Int {
  teams.count(team => team.pot == pot and team.group is some(group) and 0 <= group < end)
}

proof fn at_most_one_each(board: Board, pot: Int, group: Int, end: Int) {
  require board.is_legal() and 0 <= end <= board.group_count
  require every bye in board.byes { board.byes.count(other => other == bye) == 1 }
  claim placed_before(board.teams, pot, end) <= shares_before(board, pot, end)
  claim if 0 <= group < end {
    placed_before(board.teams, pot, end)
      <= shares_before(board, pot, end) - board.share(group, pot) + board.from_pot(group, pot)
  }

  if end > 0 {
    at_most_one_each(board, pot, group, end - 1)
    prove placed_before(board.teams, pot, end)
      == placed_before(board.teams, pot, end - 1) + board.from_pot(end - 1, pot)
    prove board.byes.count(bye => 0 <= bye < end)
      == board.byes.count(bye => 0 <= bye < end - 1) + board.byes.count(bye => bye == end - 1)
  }
}

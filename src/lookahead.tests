// The search is compared with a slow model, which tries every group for every team and shares no
// code with it.
import ./board { Entrant }

// Each text is a pot, and each letter in it is a team's region.
pub fn board_of(pots: [Str], limit: Size = 1, byes: [Int] = []) -> Board {
  var teams = List<Entrant>()
  for pot, regions in pots {
    for letter in regions.bytes { teams.push(Entrant { pot, region: letter - 'a' }) }
  }

  Board {
    group_count: pots[0].size,
    limits: List.filled(26, limit),
    teams,
    last_pot: pots.size - 1,
    byes,
  }
}

pub fn model_can_finish(start: Board) -> Bool {
  next = start.teams.find_where(team => team.group is none) else return obeys_the_rules(start)
  for group in 0..start.group_count {
    var tried = copy start
    tried.teams[next].group = group
    if model_can_finish(tried) { return true }
  }

  false
}

pub fn obeys_the_rules(ending: Board) -> Bool {
  ending.teams.all(team => {
    mates = ending.teams.filter(other => other.group == team.group)
    mates.count(mate => mate.pot == team.pot) == 1
      and not (team.pot == ending.last_pot and ending.byes.any(group => team.group == group))
      and mates.count(mate => mate.region == team.region) <= ending.limits[team.region]
  })
}

pub type SmallRegion = Int where 0 <= it <= 3

// Three groups of two, or two groups of three. One region may have two teams in a group.
pub fn small_board(regions: [SmallRegion; 6], is_wide: Bool) -> Board {
  group_count: Size = if is_wide { 3 } else { 2 }
  teams = List.filled_by(6, i => Entrant { pot: i / group_count, region: regions[i] })
  Board { group_count, limits: [1, 1, 1, 2], teams, last_pot: teams[5].pot, byes: [] }
}

// Three pots for three groups, of which one or two have a bye.
pub fn board_with_byes(regions: [SmallRegion; 8], choice: u8) -> Board {
  byes = [0, 1, 2].filter(group => ((1 + choice % 6) >> group) & 1 == 1)
  teams = List.filled_by(9 - byes.size, i => Entrant { pot: i / 3, region: regions[i] })
  Board { group_count: 3, limits: [1, 1, 1, 2], teams, last_pot: 2, byes }
}

test "a region can't have more teams than its limit lets the groups hold" {
  expect can_finish(board_of(["ab", "ab"]))
  expect not can_finish(board_of(["aa", "ab"]))
  expect can_finish(board_of(["aa", "ab"], limit: 2))
}

test "a group with room for a team can still be a dead end" {
  start = board_of(["ab", "cb"]).placing(0, 0).placing(1, 1)
  expect start.has_room(2, 0) and start.has_room(2, 1)
  expect not can_finish(start.placing(2, 0))
  expect can_finish(start.placing(2, 1))
}

test "the search agrees with the model" (
  regions: [SmallRegion; 6],
  is_wide: Bool,
  moves: [(u8, u8); 4],
) {
  check_search(small_board(regions, is_wide), moves)
}

test "the search agrees with the model when there are byes" (
  regions: [SmallRegion; 8],
  byes: u8,
  moves: [(u8, u8); 4],
) {
  check_search(board_with_byes(regions, byes), moves)
}

fn check_search(start: Board, moves: [(u8, u8)]) {
  var current = copy start
  expect can_finish(current) == model_can_finish(current)
  for (pick, spot) in moves {
    waiting = current.waiting()
    (team, group) = (waiting[pick % waiting.size], spot % current.group_count)
    if not current.has_room(team, group) { continue }
    current = current.placing(team, group)
    expect can_finish(current) == model_can_finish(current)
  }
}

import ./lookahead {
  SmallRegion, board_of, board_with_byes, model_can_finish, obeys_the_rules, small_board,
}

// Puts the first teams in these groups.
fn with_groups(start: Board, groups: [Int]) -> Board {
  var current = copy start
  for team, group in groups { current = current.placing(team, group) }
  current
}

test "a group is skipped for its pot, or for its region" {
  start = with_groups(board_of(["abc", "dbe"]), [0, 1, 2, 0])
  expect place(start, 4) == Placement { group: 2, skips: [:pot_taken, :region_full] }
}

test "a group is skipped if it's the only one left for a later team" {
  start = with_groups(board_of(["ab", "cb"]), [0, 1])
  expect place(start, 2) == Placement { group: 1, skips: [:dead_end([3])] }
}

test "a group is skipped if two later teams would need the same one" {
  start = with_groups(board_of(["abc", "dcc"]), [0, 1, 2])
  expect place(start, 3) == Placement { group: 2, skips: [:dead_end([4, 5]), :dead_end([4, 5])] }
}

test "the look-ahead reaches past the pot that's being drawn" {
  // With a and c together, the last pot's a and c would both need the other group.
  start = with_groups(board_of(["ab", "cd", "ac"]), [0, 1])
  expect place(start, 2) == Placement { group: 1, skips: [:dead_end([4, 5])] }
}

test "a bye is the reason, even where the region's limit would keep the team out too" {
  start = with_groups(board_of(["ab", "cd", "a"], byes: [0]), [0, 1, 0, 1])
  expect place(start, 4) == Placement { group: 1, skips: [:bye] }
}

test "the look-ahead allows for a bye from the first ball" {
  start = board_of(["ab", "cd", "a"], byes: [1])
  expect place(start, 0) == Placement { group: 1, skips: [:dead_end([4])] }
}

test "an impossible draw places nobody" { expect place(board_of(["aa", "ab"]), 0) is none }

test "in any order, each team goes where the model puts it" (
  regions: [SmallRegion; 6],
  is_wide: Bool,
  picks: [u8; 6],
) {
  check_placements(small_board(regions, is_wide), picks)
}

test "with byes too, each team goes where the model puts it" (
  regions: [SmallRegion; 8],
  byes: u8,
  picks: [u8; 8],
) {
  check_placements(board_with_byes(regions, byes), picks)
}

fn check_placements(start: Board, picks: [u8]) {
  var current = copy start
  if not model_can_finish(current) { return }
  for pick in picks[..start.teams.size] {
    waiting = current.waiting()
    team = waiting[pick % waiting.size]
    works =
      List.filled_by(current.group_count, group => model_can_finish(current.placing(team, group)))
    placed = place(current, team) else panic("a team was stranded")
    expect works.find(true) == placed.group
    current = current.placing(team, placed.group)
  }

  expect obeys_the_rules(current)
}

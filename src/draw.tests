import ./helpers/cups { after_rolls, autumn_cup, cup_of, tight_cup, tight_cup_with_byes }

test "each team that's left in the first pot is as likely as the others" {
  drawn_count = each(0..8)
  cup = after_rolls(cup_of(["nnsseeww", "nnsseeww"]), List.filled(drawn_count, Roll(0)))
  expect candidates(cup) == List.filled_by(8 - drawn_count, i => drawn_count + i)
  expect roll_count % candidates(cup).size == 0
  for at, team in candidates(cup) {
    expect after_rolls(cup, [at]).balls.last()?.team == team
    expect after_rolls(cup, [roll_count - 8 + drawn_count + at]).balls.last()?.team == team
  }
}

test "a draw of any format goes pot by pot, and ends within the rules" (
  groups: u8,
  pots: u8,
  regions: [u8; 16],
  rolls: [Roll; 16],
) {
  var start = tight_cup(groups, pots, regions)
  start.teams.reverse()
  check_ending(after_rolls(start, rolls[..start.teams.size]))
}

test "a group with a bye ends with a team from every pot but the last" (
  seed: u32,
  rolls: [Roll; 16],
) {
  start = tight_cup_with_byes(seed)
  check_ending(after_rolls(start, rolls[..start.teams.size]))
}

fn check_ending(cup: Tournament) {
  for at, ball in cup.balls {
    expect cup.teams[ball.team].pot == at / cup.details.group_count
  }

  for group in 0..cup.details.group_count {
    teams =
      cup.balls.filter(ball => ball.placement.group == group).map(ball => cup.teams[ball.team])
    size = cup.details.pot_count - cup.details.byes.count(bye => bye == group)
    expect teams.map(team => team.pot else -1) == List.filled_by(size, pot => Int(pot))
    for region in cup.details.regions {
      expect teams.count(team => team.entry.region_id == region.id) <= region.limit
    }
  }
}

test "in any order, Ayr ends in the group with the bye, and Bath and Elgin in the other" {
  (bye, short) = each(("A", 0), ("B", 1))
  cup = after_rolls(autumn_cup(bye), [each(0, 1), 0, each(0, 1), 0, 0])
  expect cup.group_of(0) == short and cup.group_of(1) == 1 - short and cup.group_of(4) == 1 - short
  expect cup.board().is_finished()
}

// Searching in the order of entry would try every pairing of the sevens before it reached N16.
test "the order in which teams entered doesn't slow the draw" {
  var cup = cup_of(["ennnnnnn", "sssssssn"])
  cup.teams.sort_by(team => team.entry.name.starts_with("N"))
  expect after_rolls(cup, List.filled(16, Roll(0))).board().is_finished()
}

test "the only two groups without a bye are kept for the last pot's two northern teams" (
  rolls: [Roll; 16],
) {
  cup = after_rolls(cup_of(["nnnnnss", "wwwwwww", "nn"], byes: "CDEFG"), rolls)
  regions = List.filled_by(7, group => {
    cup.balls
      .filter(ball => ball.placement.group == group)
      .map(ball => cup.teams[ball.team].entry.name[..1])
      .join("")
  })

  expect regions == ["SWN", "SWN", "NW", "NW", "NW", "NW", "NW"]
}

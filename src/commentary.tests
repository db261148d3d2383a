import ./draw { Roll, after_rolls }
import ./readiness { cup_of }

// The reasons that are given for this ball, when the teams come out in order.
fn reasons(cup: Tournament, number: Int) -> List<Text> {
  finished = after_rolls(cup, List.filled(cup.teams.size, Roll(0)))
  reports(finished)[number - 1].skipped.map(skip => skip.reason)
}

test "a reason names the team that's in the way" {
  cup = cup_of(["nse", "wsw"])
  expect reasons(cup, 1).is_empty()
  expect reasons(cup, 5) == [
    "Group A already has W4 from Pot 2.",
    "Group B already has S2 from South, whose limit is 1.",
  ]
}

test "a region's own limit is the one that's given" {
  var cup = cup_of(["sn", "se", "sw"])
  cup.details.regions[1].limit = 2
  expect reasons(cup, 5) == ["Group A already has S1 and S3 from South, whose limit is 2."]
}

test "a look-ahead names the team that would be stranded" {
  expect reasons(cup_of(["ns", "es"]), 3)
    == ["Group A has room, but that would leave no group for S4 (South, Pot 2)."]
}

test "a look-ahead names later teams that would compete for one place" {
  expect reasons(cup_of(["ns", "ew", "ne"]), 3) == [
    "Group A has room, but that would leave only Group B for N5 (North, Pot 3) and E6 (East, Pot 3). They couldn't both fit.",
  ]
}

test "a look-ahead leaves out the teams that aren't part of the problem" {
  expect reasons(cup_of(["nnsew", "wnnne"]), 6).is_empty()
  expect reasons(cup_of(["sewnn", "wnnne"]), 6)[0]
    == "Group A has room, but that would leave only Groups B and C for N7 (North, Pot 2), N8 (North, Pot 2) and N9 (North, Pot 2). They couldn't all fit."
}

import random
import ./draw { Roll }
import ./helpers/cups { after_rolls, autumn_cup, cup_of, tight_cup, tight_cup_with_byes }
import ./model { Seating }

// The reasons that are given for this ball, when the teams come out in order.
fn reasons(cup: Tournament, number: Int) -> List<Text> {
  finished = after_rolls(cup, List.filled(cup.teams.size, Roll(0)))
  reports(finished)[number - 1].skipped.map(skip => skip.reason)
}

test "a reason names the team that's in the way" {
  cup = cup_of(["nse", "wsw"])
  expect reasons(cup, 1).is_empty()
  expect reasons(cup, 5) == [
    "Group A already has W4 from Pot 2.",
    "Group B already has S2 from South, whose limit is 1.",
  ]
}

test "a region's own limit is the one that's given" {
  var cup = cup_of(["sn", "se", "sw"])
  cup.details.regions[1].limit = 2
  expect reasons(cup, 5) == ["Group A already has S1 and S3 from South, whose limit is 2."]
}

test "a look-ahead names the team that would be stranded" {
  expect reasons(cup_of(["ns", "es"]), 3)
    == ["Group A has room, but that would leave no group for S4 (South, Pot 2)."]
}

test "a look-ahead names later teams that would compete for one place" {
  expect reasons(cup_of(["ns", "ew", "ne"]), 3) == [
    "Group A has room, but that would leave only Group B for N5 (North, Pot 3) and E6 (East, Pot 3). They couldn't both fit.",
  ]
}

test "a look-ahead leaves out the teams that aren't part of the problem" {
  expect reasons(cup_of(["nnsew", "wnnne"]), 6).is_empty()
  expect reasons(cup_of(["sewnn", "wnnne"]), 6)[0]
    == "Group A has room, but that would leave only Groups B and C for N7 (North, Pot 2), N8 (North, Pot 2) and N9 (North, Pot 2). They couldn't all fit."
}

test "a team from the last pot is told of the bye, and not of a region's limit" {
  expect reasons(autumn_cup("A"), 1).is_empty()
  expect reasons(autumn_cup("A"), 5) == ["Group A has a bye in Pot 3."]
  expect reasons(autumn_cup("B"), 5).is_empty()
}

test "a look-ahead doesn't count a group with a bye as open to the last pot" {
  expect reasons(autumn_cup("B"), 1)
    == ["Group A has room, but that would leave no group for Elgin (North, Pot 3)."]

  bath = reports(after_rolls(autumn_cup("A"), [1]))[0]
  expect bath.group == 1
    and bath.skipped.map(skip => skip.reason) == [
      "Group A has room, but that would leave only Group B for Ayr (North, Pot 1) and Elgin (North, Pot 3). They couldn't both fit.",
    ]
}

// The rest reads a draw as a visitor would, from just its teams and its reports.
fn in_words(items: [Text]) -> Text {
  match items {
    [one] => one
    [first, last] => "{first} and {last}"
    else => "{items[0]}, {in_words(items[1..])}"
  }
}

fn letter(group: Int) -> Text { "{Char(u8('A' + group))}" }

fn pot_number(team: Team) -> Int { 1 + (team.pot else panic("it has no pot")) }

// `tried` has the drawn team in the group that it skipped.
fn dead_end_in_words(tried: Seating, named: [Team]) -> Text {
  var clauses = List<Text>()
  for at, team in named {
    open = tried.open_groups(team)
    if named[..at].any(earlier => tried.open_groups(earlier) == open) { continue }
    rivals = named
      .filter(other => tried.open_groups(other) == open)
      .map(it => "{it.entry.name} ({tried.home_of(it).name}, Pot {pot_number(it)})")
    places = match open.size {
      0 => Text("no group")
      1 => "only Group {letter(open[0])}"
      else => "only Groups {in_words(open.map(letter))}"
    }

    clauses.push("{places} for {in_words(rivals)}")
  }

  endings: [Str] = ["", " They couldn't both fit.", " They couldn't all fit."]
  "has room, but that would leave {clauses.join(", and ")}.{endings[min(named.size, 3) - 1]}"
}

fn check_reason(seated: Seating, drawn: Team, waiting: [Team], skip: SkippedGroup) {
  said = skip.reason.strip_prefix("Group {letter(skip.group)} ") else panic("wrong group")
  (pot_mates, neighbors) =
    (seated.pot_mates(drawn, skip.group), seated.neighbors(drawn, skip.group))
  home = seated.home_of(drawn)
  expect skip.is_look_ahead == seated.open_groups(drawn).has(skip.group)
  if seated.meets_a_bye(drawn, skip.group) {
    expect said == "has a bye in Pot {pot_number(drawn)}."
  } else if pot_mates is [mate] {
    expect said == "already has {mate.entry.name} from Pot {pot_number(drawn)}."
  } else if neighbors.size == home.limit {
    names = in_words(neighbors.map(team => Text(team.entry.name)))
    expect said == "already has {names} from {home.name}, whose limit is {home.limit}."
  } else {
    tried = seated.seating(drawn, skip.group)
    named = waiting.filter(team => said.contains(" {team.entry.name} ("))
    expect said == dead_end_in_words(tried, named)

    // Those teams really would be stranded, and each is part of the problem.
    expect not tried.can_seat(named)
    for team in named { expect tried.can_seat(named.filter(other => other != team)) }
  }
}

fn check_commentary(cup: Tournament) {
  var seated = Seating(cup), waiting = cup.teams.sorted_by(pot_number)
  for report in reports(cup) {
    drawn = cup.teams[report.team]
    waiting.retain(team => team != drawn)
    expect report.skipped.size == report.group
    for skip in report.skipped { check_reason(seated, drawn, waiting, skip) }
    expect seated.open_groups(drawn).has(report.group)
    seated = seated.seating(drawn, report.group)
  }

  expect waiting.is_empty()
}

// Generated lists lean toward zeros, which seldom make a dead end, so this draws from a seed.
test "every sentence about a draw of any format is true" (seed: u32) {
  var rng = random.new(seed)
  var regions = [u8(0); 16]
  for edit region in regions { region = u8(rng.below(4)) }
  var cup = tight_cup(u8(rng.below(7)), u8(rng.below(2)), regions)
  rng.shuffle(edit cup.teams)
  rng.shuffle(edit cup.details.regions)
  check_commentary(after_rolls(cup, List.filled_by(cup.teams.size, _ => Roll(rng.below(840)))))
}

test "every sentence about a draw with byes is true" (seed: u32, rolls: [Roll; 16]) {
  cup = tight_cup_with_byes(seed)
  check_commentary(after_rolls(cup, rolls[..cup.teams.size]))
}

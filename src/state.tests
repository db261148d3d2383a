// These tests break each rule in `State.rules` on purpose. The mutations never do, so nothing else
// would notice if a rule were weakened or removed.

import ../share/choices { Details, Entry, Name, Title }
import ./helpers/cups { after_rolls, autumn_cup, cup_details, cup_of, north, south }
import ./placement { Placement }
import ./tournament { Ball, Team }

fn team_of(secretary_id: Str, name: Name) -> Team {
  Team { id: name, entry: Entry { name, region_id: north }, secretary_id }
}

// Ann has entered one team.
fn open_cup() -> Tournament {
  Tournament { details: cup_details(2, 2), teams: [team_of("ann", "Ayr")] }
}

// Returns whether the rules let this person make the edit. Olga and Omar are the officials.
fn is_allowed(
  user_id: Str,
  before: State,
  at: Moment = Moment.epoch(),
  make_edit: fn(edit State),
) -> Bool {
  role: Role = if user_id is "olga" | "omar" { :official } else { :secretary }
  var after = copy before, tx = saved_state.fake_tx(user_id, at, role.rank())
  make_edit(edit after)
  saved_state.run_rules(before, after, edit tx)
  tx.broken_rule is none
}

fn state_with(cup: Tournament) -> State {
  var saved = State {}
  saved.tournaments.insert("cup", cup)
  saved
}

fn may_edit(
  user_id: Str,
  cup: Tournament,
  at: Moment = Moment.epoch(),
  make_edit: fn(edit Tournament),
) -> Bool {
  var edited = copy cup
  make_edit(edit edited)
  is_allowed(user_id, state_with(cup), at: at, current => current.tournaments.put("cup", edited))
}

test "only an official can set someone else's name" {
  (person, name) = (each("ann", "bo", "olga"), Private<UserName>("ann", "Ann"))
  expect is_allowed(person, State {}, current => current.names.put("ann", name)) == (person != "bo")
}

test "a name can't be handed to someone else to read" {
  name = Private<UserName>("bo", "Ann")
  expect not is_allowed(each("ann", "olga"), State {}, current => current.names.put("ann", name))
}

test "only an official creates, deletes or organizes a tournament" {
  person = each("ann", "olga")
  is_official = person == "olga"
  expect is_allowed(person, State {}, current => current.tournaments.put("cup", Tournament {
    details: cup_details(2, 2),
  })) == is_official

  expect is_allowed(person, state_with(open_cup()), current => current.tournaments.remove("cup"))
    == is_official
  expect may_edit(person, open_cup(), cup => { cup.details.regions[0].limit = 2 }) == is_official
  expect may_edit(person, open_cup(), cup => { cup.teams[0].pot = 0 }) == is_official
}

test "a secretary changes only their own entries" {
  person = each("ann", "bo", "olga")
  expect may_edit(person, open_cup(), cup => { cup.teams[0].entry.region_id = south })
    == (person != "bo")
  expect may_edit(person, open_cup(), cup => cup.teams.clear()) == (person != "bo")
}

test "a secretary can't give a team the pot that another has" {
  var seeded = open_cup()
  seeded.teams[0].pot = 0
  person = each("ann", "bo")
  expect not may_edit(person, seeded, cup => cup.teams.push(Team {
    ..team_of(person, "Bath"),
    pot: 0,
  }))
}

test "only an official can change the name or region of a team that stays in its pot" {
  var seeded = open_cup()
  seeded.teams[0].pot = 0
  person = each("ann", "olga")
  expect may_edit(person, seeded, cup => { cup.teams[0].entry.name = "Bath" }) == (person == "olga")
  expect may_edit(person, seeded, cup => { cup.teams[0].entry.region_id = south })
    == (person == "olga")
}

test "nobody enters a team in someone else's name" {
  person = each("ann", "bo", "olga")
  expect may_edit(person, open_cup(), cup => cup.teams.push(team_of("bo", "Bath")))
    == (person == "bo")
  expect may_edit(person, open_cup(), cup => cup.teams.push(team_of("ann", "Bath")))
    == (person == "ann")
  expect not may_edit(person, open_cup(), cup => { cup.teams[0].secretary_id = "bo" })
}

test "a tournament's teams and regions fit its format" {
  expect not may_edit("olga", open_cup(), cup => { cup.details = cup_details(6, 3) })
  expect not may_edit("olga", open_cup(), cup => { cup.teams[0].entry.region_id = 9 })
  expect not may_edit("olga", open_cup(), cup => { cup.teams[0].pot = 2 })
  expect not may_edit("olga", open_cup(), cup => {
    for number in 2..=5 { cup.teams.push(team_of("olga", "Team {number}")) }
  })
}

test "only an official gives byes, and only those that the format allows" {
  person = each("ann", "olga")
  three_pots = Tournament { ..open_cup(), details: cup_details(3, 3) }
  expect may_edit(person, three_pots, cup => cup.details.byes.push(0)) == (person == "olga")
  for details in [
    cup_details(4, 2, byes: "A"),
    cup_details(3, 3, byes: "ABC"),
    cup_details(3, 3, byes: "AA"),
    cup_details(3, 3, byes: "D"),
    cup_details(5, 4, byes: "ABC"),
  ] {
    expect not may_edit("olga", open_cup(), cup => { cup.details = details })
  }

  expect not may_edit("olga", cup_of(["ns", "ew", "ns"]), cup => cup.details.byes.push(0))
}

test "no team or region takes another's name" {
  expect not may_edit("olga", open_cup(), cup => cup.teams.push(team_of("olga", "AYR")))
  expect not may_edit("olga", open_cup(), cup => { cup.details.regions[1].name = "NORTH" })
}

test "alike names that an earlier release let through stop the first ball, but no other" {
  var cup = cup_of(["ns", "es"])
  if each(true, false) {
    cup.teams[3].entry.name = "n1"
  } else {
    cup.details.regions[3].name = "NORTH"
  }

  (one_drawn, two_drawn) = (after_rolls(cup, [0]), after_rolls(cup, [0, 0]))
  expect not may_edit("olga", cup, it => { it.balls = one_drawn.balls })
  expect may_edit("olga", one_drawn, it => { it.balls = two_drawn.balls })
}

test "those names don't stop other changes, but can't be added to" {
  var cup = cup_of(["ns", "es"])
  cup.teams[1].entry.name = "n1"
  cup.details.regions[1].name = "NORTH"
  expect may_edit("olga", cup, it => { it.teams[0].pot = 1 })
  expect not may_edit("olga", cup, it => { it.teams[2].entry.name = "N1" })
  expect not may_edit("olga", cup, it => { it.details.regions[2].name = "north" })
}

test "renaming the regions moves no team to another" {
  // Only North has a team.
  for (first, second, third, is_kept) in [
    ("South", "North", "East", false),
    ("SOUTH", "Isles", "East", false),
    ("Isles", "north", "East", false),
    ("Isles", "South", "East", true),
    ("NORTH", "East", "South", true),
  ] {
    expect may_edit("olga", open_cup(), cup => {
      for at, name in [first, second, third] { cup.details.regions[at].name = name }
    }) == is_kept
  }
}

fn titled(title: Title) -> Tournament {
  Tournament { details: Details { ..cup_details(2, 2), title } }
}

test "no tournament takes a title that another has" {
  var saved = state_with(titled("Spring Cup"))
  saved.tournaments.insert("shield", titled("Shield"))
  id: Text = each("shield", "new")
  title: Title = each("Spring Cup", "spring\u{a0}CUP\u{200b}", "Spring Cup 2")
  expect is_allowed("olga", saved, current => current.tournaments.put(id, titled(title)))
    == (title == "Spring Cup 2")
  expect not is_allowed("olga", saved, current => {
    current.tournaments.put(id, titled("Plate"))
    current.tournaments.put("cup", titled("Plate"))
  })
}

test "tournaments that already share a title may keep it" {
  var saved = state_with(titled("Spring Cup"))
  saved.tournaments.insert("twin", titled("Spring Cup"))
  expect is_allowed("olga", saved, current => current.tournaments.put("twin", titled("SPRING CUP")))
}

test "no two teams or regions share an id" {
  expect not may_edit("olga", open_cup(), cup => { cup.details.regions[1].id = north })

  var seeded = open_cup()
  seeded.teams[0].pot = 0
  in_ayrs_pot = Team { ..team_of("bo", "Bath"), id: "Ayr", pot: 0 }
  expect not may_edit("bo", seeded, cup => cup.teams.push(in_ayrs_pot))
}

// N1 is in Group A and S2 in Group B. E3 has to skip Group A, which is the only one for S4.
fn half_drawn() -> Tournament { after_rolls(cup_of(["ns", "es"]), [0, 0]) }

fn ball_for(team: Int, skips: List<placement.Skip>) -> Ball {
  Ball {
    team,
    placement: Placement { group: skips.size, skips },
    official_id: "olga",
    drawn_at: Moment.epoch(),
  }
}

test "entries and conditions freeze at the first ball" {
  begun = after_rolls(cup_of(["ns", "es"]), [0])
  expect not may_edit(each("ann", "olga"), begun, cup => { cup.teams[3].entry.name = "Ayr" })
  expect not may_edit("olga", begun, cup => { cup.details.regions[1].limit = 2 })
  expect not may_edit("olga", begun, cup => {
    cup.teams[1].pot = 1
    cup.teams[2].pot = 0
  })

  expect not is_allowed("olga", state_with(begun), current => current.tournaments.remove("cup"))
}

test "the first ball can't be saved together with another change" {
  begun = after_rolls(cup_of(["ns", "es"]), [0])
  is_changed = each(false, true)
  expect may_edit("olga", cup_of(["ns", "es"]), cup => {
    cup.balls = begun.balls
    if is_changed { cup.details.regions[1].limit = 2 }
  }) == not is_changed

  var olgas = copy begun
  for edit team in olgas.teams { team.secretary_id = "olga" }
  expect not is_allowed("olga", State {}, current => current.tournaments.put("cup", olgas))
}

test "a team that has been drawn is never moved or put back" {
  expect not may_edit("olga", half_drawn(), cup => cup.balls.truncate(1))
  expect not may_edit("olga", half_drawn(), cup => {
    cup.balls[0].placement.group = 1
    cup.balls[1].placement.group = 0
  })

  expect not may_edit("olga", half_drawn(), cup => {
    cup.balls[1].placement.skips = [:region_full]
  })

  expect not may_edit("olga", half_drawn(), cup => { cup.balls[1].official_id = "omar" })
  expect not may_edit("olga", half_drawn(), cup => { cup.balls[1].drawn_at += 1m })
  expect not may_edit("olga", half_drawn(), cup => {
    cup.balls = after_rolls(cup_of(["ns", "es"]), [1, 0]).balls
  })
}

test "an official's press puts one team in the first group that works" {
  fair = ball_for(2, [:dead_end([3])])
  expect may_edit("olga", half_drawn(), cup => cup.balls.push(fair))
  expect not may_edit("ann", half_drawn(), cup => cup.balls.push(fair))
  expect not may_edit("olga", half_drawn(), cup => cup.balls.push(ball_for(2, [])))
  expect not may_edit("olga", half_drawn(), cup => cup.balls.push(ball_for(0, [])))
  expect not may_edit("olga", half_drawn(), cup => cup.balls.extend([fair, ball_for(3, [])]))
  expect not may_edit("olga", half_drawn(), cup => cup.balls.push(Ball {
    ..fair,
    official_id: "omar",
  }))

  // These could still be completed, but one passes over a group and the other a pot.
  expect not may_edit("olga", cup_of(["ns", "es"]), cup => cup.balls.push(ball_for(0, [
    :pot_taken,
  ])))
  expect not may_edit("olga", cup_of(["ns", "es"]), cup => cup.balls.push(ball_for(2, [])))
}

// Each of these puts E3 in Group B, as the fair ball does.
test "a ball with the right group is refused if its reason is false or missing" {
  false_reasons: List<List<placement.Skip>> = [
    [],
    [:pot_taken],
    [:region_full],
    [:dead_end([])],
    [:dead_end([1])],
    [:dead_end([3, 2])],
    [:dead_end([3]), :pot_taken],
  ]
  for skips in false_reasons {
    ball = Ball { ..ball_for(2, []), placement: Placement { group: 1, skips } }
    expect not may_edit("olga", half_drawn(), cup => cup.balls.push(ball))
  }
}

test "a group that's full is blamed on the right thing" {
  skip: placement.Skip = each(:pot_taken, :region_full, :dead_end([3]), :bye)
  (one_drawn, two_drawn) =
    (after_rolls(cup_of(["ns", "ne"]), [0]), after_rolls(cup_of(["ns", "ne"]), [0, 0]))

  // N1 is in Group A, so S2 has to skip it for their pot, and N3 for their region.
  expect may_edit("olga", one_drawn, cup => cup.balls.push(ball_for(1, [skip])))
    == (skip is :pot_taken)
  expect may_edit("olga", two_drawn, cup => cup.balls.push(ball_for(2, [skip])))
    == (skip is :region_full)
}

test "a team from the last pot passes a group with a bye, and for that reason" {
  // Ayr is in Group A, so Elgin's region would keep it out too.
  (cup, skip) = (after_rolls(autumn_cup("A"), [0, 0, 0, 0]), each(placement.Skip.bye, :region_full))
  expect may_edit("olga", cup, it => it.balls.push(ball_for(4, [skip]))) == (skip is :bye)

  unhindered = after_rolls(cup_of(["ns", "ns", "e"], byes: "A"), [0, 0, 0, 0])
  expect not may_edit("olga", unhindered, it => it.balls.push(ball_for(4, [])))
}

test "byes freeze at the first ball" {
  begun = after_rolls(cup_of(["ns", "ns", "e"], byes: "A"), [0])
  expect not may_edit("olga", begun, cup => { cup.details.byes = [1] })
  expect not may_edit("olga", begun, cup => cup.details.byes.clear())
}

// Olga drew the last ball of `half_drawn` at the epoch.
fn may_draw(user_id: Str, at: Moment, named_official: Str, named_time: Moment) -> Bool {
  ball = Ball { ..ball_for(2, [:dead_end([3])]), official_id: named_official, drawn_at: named_time }
  may_edit(user_id, half_drawn(), at: at, cup => cup.balls.push(ball))
}

test "a ball says who pressed for it, and when" {
  later = Moment.epoch() + 1m
  (named_official, error) = (each("omar", "olga", ""), each(0s, 1ms, -1ms, 1h))
  expect may_draw("omar", later, named_official, later + error)
    == (named_official == "omar" and error == 0s)
}

test "officials who press together draw one team, whatever the second ball says" {
  (official, gap_ms) = (each("olga", "omar"), each(-3000, -2999, 0, 2999, 3000))
  at = Moment.epoch() + Duration.from_ms(gap_ms)
  expect may_draw(official, at, official, at) == (official == "olga" or gap_ms.abs() == 3000)
  expect not may_draw("omar", at, "olga", at)
  expect not may_draw("omar", at, "omar", at + 1m)
}

test "a draw can't begin with a pot that's short" {
  var short = cup_of(["ns", "es"])
  short.teams.truncate(3)
  expect not may_edit("olga", short, cup => cup.balls.push(ball_for(0, [])))
}

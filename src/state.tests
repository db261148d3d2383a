// These tests break each rule in `State.rules` on purpose. The mutations never do, so nothing else
// would notice if a rule were weakened or removed.

import ./organizing { cup_details, north, south }
import ./tournament { Entry, Name, Team }

fn team_of(secretary_id: Str, name: Name) -> Team {
  Team { id: name, entry: Entry { name, region_id: north }, secretary_id }
}

// Ann has entered one team.
fn open_cup() -> Tournament {
  Tournament { details: cup_details(2, 2), teams: [team_of("ann", "Ayr")] }
}

// Returns whether the rules let this person make the edit. Only Olga is an official.
fn is_allowed(user_id: Str, before: State, make_edit: fn(edit State)) -> Bool {
  role: Role = if user_id == "olga" { :official } else { :secretary }
  var after = copy before, tx = saved_state.fake_tx(user_id, Moment.epoch(), role.rank())
  make_edit(edit after)
  saved_state.run_rules(before, after, edit tx)
  tx.broken_rule is none
}

fn state_with(cup: Tournament) -> State {
  var saved = State {}
  saved.tournaments.insert("cup", cup)
  saved
}

fn may_edit(user_id: Str, cup: Tournament, make_edit: fn(edit Tournament)) -> Bool {
  var edited = copy cup
  make_edit(edit edited)
  is_allowed(user_id, state_with(cup), current => current.tournaments.put("cup", edited))
}

test "only an official can set someone else's name" {
  (person, name) = (each("ann", "bo", "olga"), Private<UserName>("ann", "Ann"))
  expect is_allowed(person, State {}, current => current.names.put("ann", name)) == (person != "bo")
}

test "only an official creates, deletes or organizes a tournament" {
  person = each("ann", "olga")
  is_official = person == "olga"
  expect is_allowed(person, State {}, current => current.tournaments.put("cup", Tournament {
    details: cup_details(2, 2),
  })) == is_official

  expect is_allowed(person, state_with(open_cup()), current => current.tournaments.remove("cup"))
    == is_official
  expect may_edit(person, open_cup(), cup => { cup.details.regions[0].limit = 2 }) == is_official
  expect may_edit(person, open_cup(), cup => { cup.teams[0].pot = 0 }) == is_official
}

test "a secretary changes only their own entries" {
  person = each("ann", "bo", "olga")
  expect may_edit(person, open_cup(), cup => { cup.teams[0].entry.region_id = south })
    == (person != "bo")
  expect may_edit(person, open_cup(), cup => cup.teams.clear()) == (person != "bo")
}

test "nobody enters a team in someone else's name" {
  person = each("ann", "bo", "olga")
  expect may_edit(person, open_cup(), cup => cup.teams.push(team_of("bo", "Bath")))
    == (person == "bo")
  expect not may_edit(person, open_cup(), cup => { cup.teams[0].secretary_id = "bo" })
}

test "a tournament's teams and regions fit its format" {
  expect not may_edit("olga", open_cup(), cup => { cup.details = cup_details(6, 3) })
  expect not may_edit("olga", open_cup(), cup => { cup.details.regions[1].name = "NORTH" })
  expect not may_edit("olga", open_cup(), cup => { cup.teams[0].entry.region_id = 9 })
  expect not may_edit("olga", open_cup(), cup => { cup.teams[0].pot = 2 })
  expect not may_edit("olga", open_cup(), cup => cup.teams.push(team_of("olga", "AYR")))
  expect not may_edit("olga", open_cup(), cup => {
    for number in 2..=5 { cup.teams.push(team_of("olga", "Team {number}")) }
  })
}

// Finds out whether a draw can still be finished, by trying the ways to finish it.
import ./board { Board }
import ./swapping { can_go_to, could_go_earlier }

// `ending` goes on from `start` within the rules, and gives each of these teams a group.
pub spec fn places_all(start: Board, teams: [Int], ending: Board) -> Bool {
  start.leads_to(ending)
    and ending.is_legal()
    and every team in teams { ending.teams.get(team)?.group is not none }
}

pub spec fn can_be_placed(start: Board, teams: [Int]) -> Bool {
  any ending: Board { places_all(start, teams, ending) }
}

// Whether all these teams can be given a group, whatever that leaves for the others.
// allow(deep-input): it goes one call deeper for each team, and a draw has at most sixteen.
pub fn can_place(start: Board, teams: [Int]) -> Bool {
  require teams.all(team => 0 <= team < start.teams.size)
  claim if start.is_legal() { result == can_be_placed(start, teams) }
  decreases teams.size

  team = teams.first() else return true
  if start.teams[team].group is not none { return can_place(start, teams[1..]) }

  for group in 0..start.group_count {
    invariant if start.is_legal() {
      every earlier in 0..group { not can_go_to(start, teams, earlier) }
    }

    if start.has_room(team, group)
        and not is_like_an_earlier_group(start, teams, group)
        and can_place(start.placing(team, group), teams[1..]) {
      return true
    }

    prove every ending: Board {
      not (start.is_legal()
        and places_all(start, teams, ending)
        and ending.teams[team].group == group)
    } by {
      goes_through_a_group(start, teams, ending)
      if is_like_an_earlier_group(start, teams, group) { could_go_earlier(start, teams, group) }
    }
  }

  prove every ending: Board { not (start.is_legal() and places_all(start, teams, ending)) } by {
    if places_all(start, teams, ending) and ending.teams[team].group is some(chosen) {
      prove 0 <= chosen < start.group_count and can_go_to(start, teams, chosen)
    }
  }

  false
}

// If these teams can't tell two groups apart, whatever fails in the first fails in the second.
pub fn is_like_an_earlier_group(start: Board, teams: [Int], group: Int) -> Bool {
  require teams.all(team => 0 <= team < start.teams.size)
  claim result == any earlier in 0..group {
    every team in teams { start.are_alike_for(team, earlier, group) }
  }

  for earlier in 0..group {
    if teams.all(team => start.are_alike_for(team, earlier, group)) { return true }
  }

  false
}

// An ending puts the first of the teams in some group, so the search meets it there.
proof fn goes_through_a_group(start: Board, teams: [Int], ending: Board) {
  require teams.size > 0 and start.is_waiting(teams[0])
  claim if places_all(start, teams, ending) {
    ending.teams[teams[0]].group is some(group)
      and 0 <= group < start.group_count
      and start.has_room(teams[0], group)
      and start.placing(teams[0], group).is_legal()
      and places_all(start.placing(teams[0], group), teams[1..], ending)
  }

  if places_all(start, teams, ending) and ending.teams[teams[0]].group is some(chosen) {
    board.step_toward(start, teams[0], chosen, ending)
  }
}

// `ending` gives every team a group, within the rules and without moving any.
pub spec fn is_ending(start: Board, ending: Board) -> Bool {
  start.leads_to(ending) and ending.is_legal() and ending.is_finished()
}

pub spec fn can_be_finished(start: Board) -> Bool {
  any ending: Board { is_ending(start, ending) }
}

pub fn can_finish(start: Board) -> Bool {
  claim if start.is_legal() { result == can_be_finished(start) }

  can_place(start, start.waiting())
}

pub proof fn legal_if_it_can_be_finished(start: Board) {
  claim if can_be_finished(start) { start.is_legal() }

  prove every ending: Board {
    if is_ending(start, ending) { start.is_legal() }
  } by {
    board.earlier_is_legal(start, ending)
  }
}

// Chooses the group for a team that has just been drawn, and says why each earlier one is skipped.
import ./board { Board }
import ./lookahead { can_be_finished, can_be_placed, can_finish, can_place }

// A dead end has room for the team, but the `stranded` teams then couldn't all be placed.
pub type Skip = pot_taken | region_full | dead_end(stranded: List<Int>) | bye

// `skips` has the reason for each group before `group`.
pub data Placement { group: Int, skips: List<Skip> }

spec fn is_true_reason(start: Board, team: Int, group: Int, skip: Skip) -> Bool {
  entrant = start.teams.get(team) else return false
  if start.has_bye(group, entrant.pot) { return skip is :bye }  // It comes before any other reason.
  match skip {
    :bye => false
    :pot_taken => start.from_pot(group, entrant.pot) > 0
    :region_full => start.from_region(group, entrant.region) >= start.limit(entrant.region)
    :dead_end(stranded) => start.has_room(team, group)
      and (every other in stranded { start.placing(team, group).is_waiting(other) })
      and not can_be_placed(start.placing(team, group), stranded)
  }
}

// Each group before the team's own has a reason, and that reason is true.
pub spec fn has_true_reasons(start: Board, team: Int, placed: Placement) -> Bool {
  placed.skips.size == placed.group
    and every skipped, skip in placed.skips { is_true_reason(start, team, skipped, skip) }
}

pub spec fn is_first_that_works(start: Board, team: Int, group: Int) -> Bool {
  start.is_waiting(team)
    and can_be_finished(start.placing(team, group))
    and every earlier in 0..group { not can_be_finished(start.placing(team, earlier)) }
}

pub fn place(start: Board, team: Int) -> Placement? {
  require start.is_waiting(team)
  proved require start.is_legal()

  // Whichever team comes out, it isn't stranded.
  claim (result is not none) == can_be_finished(start)
  claim if result is some(placed) { is_first_that_works(start, team, placed.group) }
  claim if result is some(placed) { has_true_reasons(start, team, placed) }

  var skips = List<Skip>()
  for group in 0..start.group_count {
    invariant every earlier in 0..group { not can_be_finished(start.placing(team, earlier)) }

    skip = reason_to_skip(start, team, group) else return Placement { group, skips }
    skips.push(skip)
  }

  prove every ending: Board { not lookahead.is_ending(start, ending) } by {
    if lookahead.is_ending(start, ending) and ending.teams[team].group is some(chosen) {
      board.step_toward(start, team, chosen, ending)
    }
  }

  none
}

fn reason_to_skip(start: Board, team: Int, group: Int) -> Skip? {
  proved require start.is_waiting(team) and start.is_legal() and 0 <= group < start.group_count
  claim (result is none) == can_be_finished(start.placing(team, group))
  claim if result is some(skip) { is_true_reason(start, team, group, skip) }

  proof board.room_keeps_it_legal(start, team, group)
  proof lookahead.legal_if_it_can_be_finished(start.placing(team, group))

  if start.has_bye(group, start.teams[team].pot) { return :bye }
  if start.from_pot(group, start.teams[team].pot) > 0 { return :pot_taken }
  if not start.has_room(team, group) { return :region_full }

  tried = start.placing(team, group)
  if can_finish(tried) { none } else { :dead_end(stranded_teams(tried)) }
}

// Narrows a dead end down to the teams that explain it: one alone if there is one, and otherwise a
// set from which none can be left out.
fn stranded_teams(dead_end: Board) -> List<Int> {
  proved require dead_end.is_legal() and not can_be_finished(dead_end)
  claim every team in result { dead_end.is_waiting(team) }
  claim not can_be_placed(dead_end, result)

  waiting = dead_end.waiting()
  for team in waiting {
    if not can_place(dead_end, [team]) { return [team] }
  }

  var stranded = copy waiting
  for team in reverse waiting {
    others = stranded.filter(other => other != team)
    if not can_place(dead_end, others) { stranded = others }
  }

  stranded.sorted_by(team => dead_end.teams[team].pot)
}

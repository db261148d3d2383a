// What the rules add up to, in terms of the saved teams and balls. The rest of the proofs are about
// a Board, so only these would notice a mistake in turning a tournament into one.
import ./board
import ./draw
import ./lookahead
import ./tournament { Tournament }

spec fn from_pot(cup: Tournament, group: Int, pot: Int) -> Int {
  range_list(0, cup.teams.size)
    .count(team => cup.group_of(team) == group and cup.teams[team].pot == pot)
}

spec fn from_region(cup: Tournament, group: Int, region_id: Int) -> Int {
  range_list(0, cup.teams.size)
    .count(team => cup.group_of(team) == group and cup.teams[team].entry.region_id == region_id)
}

spec fn is_bye(cup: Tournament, group: Int, pot: Int) -> Bool {
  pot == cup.details.pot_count - 1 and any bye in cup.details.byes { bye == group }
}

pub proof fn never_fills_a_bye(cup: Tournament, group: Int, pot: Int) {
  require draw.is_on_course(cup) and is_bye(cup, group, pot)
  claim from_pot(cup, group, pot) == 0

  lookahead.legal_if_it_can_be_finished(cup.board())
  prove from_pot(cup, group, pot) == cup.board().from_pot(group, pot)
}

// The store checks that the byes are valid, as they are if there are none.
pub proof fn ends_with_one_team_from_each_pot(cup: Tournament, group: Int, pot: Int) {
  require cup.details.has_valid_byes() and not is_bye(cup, group, pot)
  require draw.is_on_course(cup)
    and every team in 0..cup.teams.size { cup.group_of(team) is not none }
  require 0 <= group < cup.details.group_count and 0 <= pot < cup.details.pot_count
  claim from_pot(cup, group, pot) == 1

  lookahead.legal_if_it_can_be_finished(cup.board())
  prove cup.board().teams.count(team => team.pot == pot) == cup.pot_size(pot)
  board.every_group_is_filled(cup.board(), pot, group)
  prove from_pot(cup, group, pot) == cup.board().from_pot(group, pot)
}

pub proof fn obeys_the_regional_limit(cup: Tournament, group: Int, region_id: Int) {
  require draw.is_on_course(cup)
  claim if cup.details.region(region_id) is some(region) {
    from_region(cup, group, region_id) <= region.limit
  }

  lookahead.legal_if_it_can_be_finished(cup.board())
  if cup.details.regions.find_where(it => it.id == region_id) is some(position) {
    prove from_region(cup, group, region_id) == cup.board().from_region(group, position)
  }
}

// What can be counted in any draw that can be completed. readiness.stet reports a draw whose counts
// are off, and these lemmas show that it never reports one that's possible.
import ../share/choices { Region }
import ./board { Board }
import ./draw
import ./lookahead
import ./tournament { Tournament }

pub proof fn every_place_is_taken(cup: Tournament) {
  require draw.has_full_pots(cup)
  claim cup.teams.size == cup.details.places()

  first_pots_are_full(cup, cup.details.pot_count)
  prove in_pots_before(cup, cup.details.pot_count) == cup.teams.size
}

spec fn in_pots_before(cup: Tournament, end: Int) -> Int {
  cup.teams.count(team => team.pot is some(pot) and 0 <= pot < end)
}

proof fn first_pots_are_full(cup: Tournament, end: Int) {
  require draw.has_full_pots(cup) and 0 <= end <= cup.details.pot_count
  claim in_pots_before(cup, end)
    == if end == cup.details.pot_count {
      cup.details.places()
    } else {
      end * cup.details.group_count
    }

  if end > 0 {
    first_pots_are_full(cup, end - 1)
    prove in_pots_before(cup, end) == in_pots_before(cup, end - 1) + cup.pot_size(end - 1)
  }
}

pub spec fn has_room_for(cup: Tournament, region: Region) -> Bool {
  cup.teams.count(team => team.entry.region_id == region.id)
    <= region.limit * cup.details.group_count
}

pub proof fn every_region_fits(cup: Tournament) {
  require lookahead.can_be_finished(cup.board()) and cup.has_distinct_ids()
  claim every region in cup.details.regions { has_room_for(cup, region) }

  prove every at, region in cup.details.regions { has_room_for(cup, region) } by {
    region_fits(cup.board(), at)
    prove cup.details.regions.find_where(other => other.id == region.id) == at
    prove cup.teams.count(team => team.entry.region_id == region.id) == region_size(cup.board(), at)
  }
}

spec fn region_size(board: Board, region: Int) -> Int {
  board.teams.count(team => team.region == region)
}

proof fn region_fits(start: Board, region: Int) {
  require lookahead.can_be_finished(start)
  claim region_size(start, region) <= start.limit(region) * start.group_count

  prove every ending: Board {
    if lookahead.is_ending(start, ending) {
      region_size(start, region) <= start.limit(region) * start.group_count
    }
  } by {
    first_groups_keep_the_limit(ending, region, ending.group_count)
    prove in_groups_before(ending, region, ending.group_count) == region_size(ending, region)
    prove region_size(ending, region) == region_size(start, region)
  }
}

spec fn in_groups_before(board: Board, region: Int, end: Int) -> Int {
  board.teams.count(
    team => team.region == region and team.group is some(group) and 0 <= group < end
  )
}

proof fn first_groups_keep_the_limit(board: Board, region: Int, end: Int) {
  require board.is_legal() and 0 <= end <= board.group_count
  claim in_groups_before(board, region, end) <= board.limit(region) * end

  if end > 0 {
    first_groups_keep_the_limit(board, region, end - 1)
    prove in_groups_before(board, region, end)
      == in_groups_before(board, region, end - 1) + board.from_region(end - 1, region)
  }
}

pub proof fn limits_can_fill_a_group(cup: Tournament) {
  require draw.has_full_pots(cup)
    and lookahead.can_be_finished(cup.board())
    and cup.fits_its_format()
  claim cup.details.regions.sum(region => region.limit) >= cup.details.pot_count

  every_place_is_taken(cup)
  first_regions_fit(cup, cup.details.regions.size)
  prove in_regions_before(cup.board(), cup.details.regions.size) == cup.teams.size
}

spec fn in_regions_before(board: Board, end: Int) -> Int {
  board.teams.count(team => 0 <= team.region < end)
}

proof fn first_regions_fit(cup: Tournament, end: Int) {
  require lookahead.can_be_finished(cup.board()) and 0 <= end <= cup.details.regions.size
  claim in_regions_before(cup.board(), end)
    <= cup.details.regions[..end].sum(region => region.limit) * cup.details.group_count

  if end > 0 {
    first_regions_fit(cup, end - 1)
    region_fits(cup.board(), end - 1)
    prove in_regions_before(cup.board(), end)
      == in_regions_before(cup.board(), end - 1) + region_size(cup.board(), end - 1)
  }
}

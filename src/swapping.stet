// Why the look-ahead may skip a group that's like one it has tried: the teams that it's placing can
// change places between the two. Nothing runs this code.
import ./board { Board, Entrant }
import ./lookahead { is_like_an_earlier_group, places_all }

// These teams can all be placed, with the first of them in this group.
pub spec fn can_go_to(start: Board, teams: [Int], group: Int) -> Bool {
  any ending: Board {
    places_all(start, teams, ending)
      and teams.first() is some(team)
      and ending.teams.get(team)?.group == group
  }
}

pub proof fn could_go_earlier(start: Board, teams: [Int], group: Int) {
  require teams.size > 0 and start.is_waiting(teams[0]) and 0 <= group < start.group_count
  require teams.all(team => 0 <= team < start.teams.size)
    and is_like_an_earlier_group(start, teams, group)
  claim if can_go_to(start, teams, group) {
    any earlier in 0..group { can_go_to(start, teams, earlier) }
  }

  prove every earlier in 0..group {
    every ending: Board {
      if places_all(start, teams, ending)
          and ending.teams[teams[0]].group == group
          and every team in teams { start.are_alike_for(team, earlier, group) } {
        can_go_to(start, teams, earlier)
      }
    }
  } by {
    is_an_ending_too(start, teams, ending, earlier, group)
    prove swapped(start, teams, ending, earlier, group).teams[teams[0]].group == earlier
  }
}

spec fn across(group: Int, one: Int, other: Int) -> Int {
  if group == one { other } else if group == other { one } else { group }
}

// `start` with these teams placed as `ending` has them, but with the two groups exchanged.
spec fn swapped(start: Board, teams: [Int], ending: Board, one: Int, other: Int) -> Board {
  Board {
    ..start,
    teams: List.filled_by(start.teams.size, at => {
      if teams.has(at) and start.teams[at].group is none and ending.teams[at].group is some(group) {
        Entrant { ..start.teams[at], group: across(group, one, other) }
      } else {
        start.teams[at]
      }
    }),
  }
}

proof fn is_an_ending_too(start: Board, teams: [Int], ending: Board, one: Int, other: Int) {
  require places_all(start, teams, ending)
  require 0 <= one < start.group_count and 0 <= other < start.group_count
  require every team in teams {
    0 <= team < start.teams.size and start.are_alike_for(team, one, other)
  }

  claim places_all(start, teams, swapped(start, teams, ending, one, other))

  board.earlier_is_legal(start, ending)
  spec mirror = swapped(start, teams, ending, one, other)
  prove start.leads_to(mirror)
  prove every group: Int {
    every pot: Int { mirror.from_pot(group, pot) <= start.share(group, pot) }
  } by {
    pot_fits(start, teams, ending, one, other, group, pot)
  }

  prove every group: Int {
    every region: Int { mirror.from_region(group, region) <= start.limit(region) }
  } by {
    region_fits(start, teams, ending, one, other, group, region)
  }
}

// A group gains no more from a pot than the other one did, and if it gains any, it had as much
// room.
proof fn pot_fits(
  start: Board,
  teams: [Int],
  ending: Board,
  one: Int,
  other: Int,
  group: Int,
  pot: Int,
) {
  require start.leads_to(ending) and ending.is_legal() and start.is_legal()
  require every team in teams {
    0 <= team < start.teams.size and start.are_alike_for(team, one, other)
  }

  claim swapped(start, teams, ending, one, other).from_pot(group, pot) <= start.share(group, pot)

  spec mirror = swapped(start, teams, ending, one, other)
  spec source = across(group, one, other)
  prove mirror.from_pot(group, pot) - start.from_pot(group, pot)
    <= ending.from_pot(source, pot) - start.from_pot(source, pot)
  prove if every team in teams { start.teams[team].pot != pot } {
    mirror.from_pot(group, pot) == start.from_pot(group, pot)
  }
}

// The same goes for a region.
proof fn region_fits(
  start: Board,
  teams: [Int],
  ending: Board,
  one: Int,
  other: Int,
  group: Int,
  region: Int,
) {
  require start.leads_to(ending) and ending.is_legal() and start.is_legal()
  require every team in teams {
    0 <= team < start.teams.size and start.are_alike_for(team, one, other)
  }

  claim swapped(start, teams, ending, one, other).from_region(group, region) <= start.limit(region)

  spec mirror = swapped(start, teams, ending, one, other)
  spec source = across(group, one, other)
  prove mirror.from_region(group, region) - start.from_region(group, region)
    <= ending.from_region(source, region) - start.from_region(source, region)
  prove if every team in teams { start.teams[team].region != region } {
    mirror.from_region(group, region) == start.from_region(group, region)
  }
}

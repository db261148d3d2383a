import ../share/choices { Entry }
import ./organizing { cup_details, north }
import ./tournament { Team }

// Each text is a pot, and each letter in it is a team from the north, south, east or west. A team
// is named for its region and its position, so "ns" makes N1 and S2.
pub fn cup_of(pots: [Str]) -> Tournament {
  var cup = Tournament { details: cup_details(pots[0].size, pots.size) }
  for pot, regions in pots {
    for letter in regions.upper_ascii().bytes {
      name = "{Char(letter)}{cup.teams.size + 1}"
      region_id = north + ("NSEW".find(letter) else panic("that isn't a region"))
      cup.teams.push(Team { id: name, entry: Entry { name, region_id }, secretary_id: "ann", pot })
    }
  }

  cup
}

// A full tournament of any format. Each limit is the tightest that could hold its region's teams.
pub fn tight_cup(groups: u8, pots: u8, regions: [u8; 16]) -> Tournament {
  group_count: Int = 2 + groups % 7
  pot_count = 16 / group_count - pots % (16 / group_count - 1)
  letters = regions.map(region => Text("nsew"[region % 4..region % 4 + 1])).join("")
  var cup =
    cup_of(List.filled_by(pot_count, pot => letters[pot * group_count..(pot + 1) * group_count]))
  for i in 0..4 {
    count: Int = cup.teams.count(team => team.entry.region_id == north + i)
    cup.details.regions[i].limit = max(1, count.ceil_div(group_count))
  }

  cup
}

fn texts(cup: Tournament) -> List<Text> { obstacles(cup).map(obstacle => obstacle.text) }

test "missing teams and missing pots are counted" {
  var cup = cup_of(["nse", "sew"])
  expect texts(cup).is_empty()
  cup.teams.truncate(4)
  cup.teams[0].pot = none
  expect texts(cup)
    == ["2 more teams have to enter, to fill all 6 places.", "1 team has no pot yet."]
}

test "limits that could never fill a group are reported before anyone enters" {
  var cup = Tournament { details: cup_details(3, 5) }
  expect texts(cup)[1] == "A group needs 5 teams, but the regions' limits add up to only 4."
  cup.details.regions[0].limit = 2
  expect not obstacles(cup).any(obstacle => obstacle.is_conflict)
}

test "a pot with too many teams is named" {
  var cup = cup_of(["ns", "ew"])
  cup.teams[0].pot = 1
  expect texts(cup) == ["Pot 2 has 3 teams, but there are only 2 groups."]
}

test "a region that can't fit is named, with the limit that it needs" {
  var cup = cup_of(["nnnnssee", "nnnnnwww"])
  expect texts(cup)
    == ["North has 9 teams, but 8 groups can hold only 8 of them. Its limit would have to be 2."]
  cup.details.regions[0].limit = 2
  expect texts(cup).is_empty()
}

test "the tightest limits that hold the teams are always enough" (
  groups: u8,
  pots: u8,
  regions: [u8; 16],
) {
  expect texts(tight_cup(groups, pots, regions)).is_empty()
}

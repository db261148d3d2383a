// Tournaments as plain values. Nothing here needs a server, or saves anything.
import random
import ../../share/choices { Count, Details, Entry, Group, Name, Region, Title }
import ../draw { Roll }
import ../tournament { Team, Tournament }

pub const north = 1
pub const south = 2
pub const east = 3
pub const west = 4

// "AC" is Groups A and C.
pub fn lettered(groups: Str) -> List<Group> { groups.bytes.map(letter => Group(letter - 'A')) }

pub fn cup_details(group_count: Count, pot_count: Count, byes: Str = "") -> Details {
  Details {
    title: "Spring Cup",
    group_count,
    pot_count,
    byes: lettered(byes),
    regions: [
      Region { id: north, name: "North" },
      Region { id: south, name: "South" },
      Region { id: east, name: "East" },
      Region { id: west, name: "West" },
    ],
  }
}

// Each text is a pot, and each letter in it is a team from the north, south, east or west. A team
// is named for its region and its position, so "ns" makes N1 and S2.
pub fn cup_of(pots: [Str], byes: Str = "") -> Tournament {
  var cup = Tournament { details: cup_details(pots[0].size, pots.size, byes: byes) }
  for pot, regions in pots {
    for letter in regions.upper_ascii().bytes {
      name = "{Char(letter)}{cup.teams.size + 1}"
      region_id = north + ("NSEW".find(letter) else panic("that isn't a region"))
      cup.teams.push(Team { id: name, entry: Entry { name, region_id }, secretary_id: "ann", pot })
    }
  }

  cup
}

// Gives the teams these names, in order.
fn named(take cup: Tournament, title: Title, team_names: [Name]) -> Tournament {
  cup.details.title = title
  for at, name in team_names { cup.teams[at].entry.name = name }
  cup
}

// Pot 1 has Ayr (North) and Bath (South), and Pot 2 has Crewe (East) and Derby. If Derby is from
// South, that region's limit decides where it goes.
pub fn spring_cup(derby_from: Int = south) -> Tournament {
  var cup = named(cup_of(["ns", "es"]), "Spring Cup", ["Ayr", "Bath", "Crewe", "Derby"])
  cup.teams[3].entry.region_id = derby_from
  cup
}

// Pot 1 has Ayr (North) and Bath (South), Pot 2 has Crewe (East) and Derby (West), and Pot 3 has
// Elgin (North).
pub fn autumn_cup(bye: Str) -> Tournament {
  named(cup_of(["ns", "ew", "n"], byes: bye), "Autumn Cup", [
    "Ayr", "Bath", "Crewe", "Derby", "Elgin",
  ])
}

// Its draw has only one ending, which downloads.tests gives. The teams are listed from Elgin back
// to Ayr, so that the file's order isn't the order of entry.
pub fn winter_cup() -> Tournament {
  var cup = named(cup_of(["ns", "sw", "n"], byes: "A"), "Winter Cup", [
    "Ayr", "Bath", "Crewe", "Derby", "Elgin",
  ])
  cup.teams.reverse()
  cup
}

// A full tournament of any format. Each limit is the tightest that could hold its region's teams.
pub fn tight_cup(groups: u8, pots: u8, regions: [u8; 16]) -> Tournament {
  group_count: Int = 2 + groups % 7
  pot_count = 16 / group_count - pots % (16 / group_count - 1)
  letters = regions.map(region => Text("nsew"[region % 4..region % 4 + 1])).join("")
  var cup =
    cup_of(List.filled_by(pot_count, pot => letters[pot * group_count..(pot + 1) * group_count]))
  tighten_limits(edit cup)
  cup
}

// The same for any format that has byes, which are in any of its groups.
pub fn tight_cup_with_byes(seed: u32) -> Tournament {
  var rng = random.new(seed)
  group_count = 2 + rng.below(6)
  pot_count = 3 + rng.below(15 / group_count - 1)
  last_pot_size = 1 + rng.below(min(group_count - 1, 16 - group_count * (pot_count - 1)))
  region_count = 2 + rng.below(3)
  var pots = List.filled(pot_count, Text(""))
  for team in 0..group_count * (pot_count - 1) + last_pot_size {
    pots[team / group_count].push("nsew"[rng.below(region_count)])
  }

  var groups = List.filled_by(group_count, group => "{Char(u8('A' + group))}")
  rng.shuffle(edit groups)
  var cup = cup_of(pots.map(pot => pot[..]), byes: groups[last_pot_size..].join(""))
  tighten_limits(edit cup)
  rng.shuffle(edit cup.teams)
  cup
}

fn tighten_limits(edit cup: Tournament) {
  for i in 0..4 {
    count: Int = cup.teams.count(team => team.entry.region_id == north + i)
    cup.details.regions[i].limit = max(1, count.ceil_div(cup.details.group_count))
  }
}

// Draws a ball for each roll.
pub fn after_rolls(cup: Tournament, rolls: [Roll]) -> Tournament {
  var current = copy cup
  for roll in rolls {
    current = draw.with_next_ball(current, roll, "olga", Moment.epoch())
  }

  current
}

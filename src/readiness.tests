import random
import ../share/choices { Group, Name }
import ./helpers/cups { autumn_cup, cup_details, cup_of, north, tight_cup, tight_cup_with_byes }
import ./model { Seating }

fn texts(cup: Tournament) -> List<Text> { obstacles(cup).map(obstacle => obstacle.text) }

test "missing teams and missing pots are counted" {
  var cup = cup_of(["nse", "sew"])
  expect texts(cup).is_empty()
  cup.teams.truncate(4)
  cup.teams[0].pot = none
  expect texts(cup)
    == ["2 more teams have to enter, to fill all 6 places.", "1 team has no pot yet."]
}

test "limits that could never fill a group are reported before anyone enters" {
  var cup = Tournament { details: cup_details(3, 5) }
  expect texts(cup)[1] == "A group needs 5 teams, but the regions' limits add up to only 4."
  cup.details.regions[0].limit = 2
  expect not obstacles(cup).any(obstacle => obstacle.is_conflict)
}

test "a pot with too many teams is named" {
  var cup = cup_of(["ns", "ew"])
  cup.teams[0].pot = 1
  expect texts(cup) == ["Pot 2 has 3 teams, but there are only 2 groups."]
}

test "byes are offered only if they could stand in for all the missing teams" {
  var cup = cup_of(["nse", "sew", "wn"])
  expect texts(cup)
    == ["1 more team has to enter, to fill all 9 places. A bye could fill its place instead."]
  cup.teams.truncate(7)
  expect texts(cup)
    == ["2 more teams have to enter, to fill all 9 places. Byes could fill their places instead."]
  cup.teams.truncate(6)
  expect texts(cup) == ["3 more teams have to enter, to fill all 9 places."]
  cup.details.byes = [0, 1]
  expect texts(cup) == ["1 more team has to enter, to fill all 7 places."]
  expect texts(cup_of(["nse", "se"])) == ["1 more team has to enter, to fill all 6 places."]
}

test "the last pot takes one team for each group without a bye" {
  var cup = cup_of(["nse", "sew", "w"], byes: "AC")
  expect texts(cup).is_empty()
  cup.teams[0].pot = 2
  expect texts(cup) == ["Pot 3 has 2 teams and takes only 1, since 2 groups have byes."]
}

test "a bye doesn't make room for a region" {
  var cup = autumn_cup("A")
  cup.teams[2].entry.region_id = north
  expect texts(cup)
    == ["North has 3 teams, but 2 groups can hold only 2 of them. Its limit would have to be 2."]
  cup.details.regions[0].limit = 2
  expect texts(cup).is_empty()
}

test "a region that can't fit is named, with the limit that it needs" {
  var cup = cup_of(["nnnnssee", "nnnnnwww"])
  expect texts(cup)
    == ["North has 9 teams, but 8 groups can hold only 8 of them. Its limit would have to be 2."]
  cup.details.regions[0].limit = 2
  expect texts(cup).is_empty()
}

test "the tightest limits that hold the teams are always enough" (
  groups: u8,
  pots: u8,
  regions: [u8; 16],
) {
  expect texts(tight_cup(groups, pots, regions)).is_empty()
}

test "the tightest limits are enough with byes too" (seed: u32) {
  expect texts(tight_cup_with_byes(seed)).is_empty()
}

// With every place taken, seating everyone puts one team from each of its pots in each group.
fn model_is_possible(cup: Tournament) -> Bool {
  cup.teams.size == Seating(cup).sizes.sum()
    and cup.teams.all(team => team.pot is not none)
    and Seating(cup).can_seat(cup.teams)
}

fn model_work(cup: Tournament) -> List<Text> {
  places = Seating(cup).sizes.sum()
  (missing, unseeded) = (places - cup.teams.size, cup.teams.filter(team => team.pot is none).size)
  pots = cup.details.pot_count
  byes_would_do = pots > 2 and missing < Seating(cup).sizes.count(size => size == pots)
  var work = List<Text>()
  if missing == 1 {
    work.push("1 more team has to enter, to fill all {places} places.")
    if byes_would_do { work[0].add(" A bye could fill its place instead.") }
  }

  if missing > 1 {
    work.push("{missing} more teams have to enter, to fill all {places} places.")
    if byes_would_do { work[0].add(" Byes could fill their places instead.") }
  }

  if unseeded == 1 { work.push("1 team has no pot yet.") }
  if unseeded > 1 { work.push("{unseeded} teams have no pot yet.") }
  work
}

// Each is a spelling, and how it reads.
const spellings: List<(Name, Text)> = [
  ("Ayr United", "Ayr United"),
  ("Ayr\u{a0}United", "Ayr United"),
  ("AYR UNI\u{200b}TED", "AYR UNITED"),
  ("Bath\u{202e}", "Bath"),
  ("bath", "bath"),
  ("\u{ad}", ""),
]

fn model_repeats(names: [Text], noun: Str) -> List<Text> {
  as_read = names.map(name => spellings.first_where(it => it.0 == name)?.1 else name)
  var repeats = List<Text>()
  for at, name in as_read {
    is_first = not as_read[..at].any(other => other.equals_no_case_ascii(name))
    count = as_read.count(other => other.equals_no_case_ascii(name))
    if not is_first or count == 1 { continue }
    repeats.push(
      if name == "" {
        "{count} {noun} have names that can't be seen."
      } else {
        "{count} {noun} are called {name}."
      }
    )
  }

  repeats
}

fn model_conflicts(cup: Tournament) -> List<Text> {
  (groups, pots) = (cup.details.group_count, cup.details.pot_count)
  var conflicts = List<Text>(), total = 0
  for region in cup.details.regions { total += region.limit }
  if total < pots {
    which: Str = if cup.details.byes.size > 0 { " without a bye" } else { "" }
    conflicts.push(
      "A group{which} needs {pots} teams, but the regions' limits add up to only {total}."
    )
  }

  for number in 1..=pots {
    size = cup.teams.filter(team => team.pot == number - 1).size
    takers = Seating(cup).sizes.count(group_size => group_size >= number)
    if size > takers and takers < groups {
      why = if takers == groups - 1 {
        Text("1 group has a bye")
      } else {
        "{groups - takers} groups have byes"
      }

      conflicts.push("Pot {number} has {size} teams and takes only {takers}, since {why}.")
    } else if size > groups {
      conflicts.push("Pot {number} has {size} teams, but there are only {groups} groups.")
    }
  }

  for region in cup.details.regions {
    size = cup.teams.filter(team => team.entry.region_id == region.id).size
    var needed: Int = region.limit
    while needed * groups < size { needed += 1 }
    if needed > region.limit {
      conflicts.push(
        "{region.name} has {size} teams, but {groups} groups can hold only {region.limit * groups} "
          + "of them. Its limit would have to be {needed}."
      )
    }
  }

  conflicts
}

fn check_against_model(cup: Tournament) {
  found = obstacles(cup)
  repeats = model_repeats(cup.teams.map(team => Text(team.entry.name)), "teams")
    + model_repeats(cup.details.regions.map(region => Text(region.name)), "regions")
  expect found.is_empty() == (model_is_possible(cup) and repeats.is_empty())
  expect found.filter(it => not it.is_conflict).map(it => it.text) == model_work(cup)
  expect found.filter(it => it.is_conflict).map(it => it.text) == model_conflicts(cup) + repeats
}

test "the reasons agree with the model, for every way that six teams come from three regions" {
  (group_count, north_limit) = (each(2, 3), each(1, 2))
  for layout in 0..3.pow(6) {
    letters = List.filled_by(6, at => "{Char("nse"[layout / 3.pow(at) % 3])}").join("")
    var cup = cup_of(
      List.filled_by(6 / group_count, pot => letters[pot * group_count..(pot + 1) * group_count])
    )
    cup.details.regions[0].limit = north_limit
    check_against_model(cup)
  }
}

test "the reasons agree with the model, for every way that three regions fill groups with byes" {
  (byes, north_limit) = (each("A", "B", "AB", "BC"), each(1, 2))
  group_count = byes.size + 1
  for layout in 0..3.pow(2 * group_count) {
    letters =
      List.filled_by(2 * group_count, at => "{Char("nse"[layout / 3.pow(at) % 3])}").join("")
    var cup = cup_of([letters[..group_count], letters[group_count..], "n"], byes: byes)
    cup.details.regions[0].limit = north_limit
    check_against_model(cup)
  }
}

// The model tries every seating of an impossible draw, so these have at most nine places.
test "the reasons agree with the model when several things are wrong at once" (seed: u32) {
  var rng = random.new(seed)
  (group_count, pot_count) = [(2, 2), (2, 3), (2, 4), (3, 2), (3, 3), (4, 2)][rng.below(6)]
  var cup = cup_of(List.filled(pot_count, "nnnn"[..group_count]))
  if pot_count > 2 and each(false, true) {
    cup.details.byes = List.filled_by(group_count, group => Group(group))
    rng.shuffle(edit cup.details.byes)
    cup.details.byes.truncate(1 + rng.below(group_count - 1))
    cup.teams.truncate(cup.teams.size - cup.details.byes.size)
  }

  cup.details.regions.truncate(1 + rng.below(4))
  rng.shuffle(edit cup.details.regions)
  for edit region in cup.details.regions { region.limit = 1 + rng.below(2) }
  for edit team in cup.teams {
    team.entry.region_id = north + rng.below(cup.details.regions.size)
    if rng.below(16) == 0 { team.pot = rng.below(pot_count) }
    if rng.below(16) == 0 { team.pot = none }
  }

  rng.shuffle(edit cup.teams)
  if rng.below(4) == 0 { cup.teams.truncate(rng.below(cup.teams.size)) }
  check_against_model(cup)

  for edit team in cup.teams {
    if rng.below(3) == 0 { team.entry.name = spellings[rng.below(spellings.size)].0 }
  }

  for edit region in cup.details.regions {
    if rng.below(2) == 0 { region.name = spellings[rng.below(spellings.size)].0 }
  }

  check_against_model(cup)
}

// Says what keeps a draw from starting.
import ../share/choices { Details, min_pots_for_byes }
import ../share/labels { pot_name }
import ./counting
import ./draw
import ./names
import ./tournament { Tournament }

// A conflict needs something to be changed, where the rest only need the work to be finished.
pub data Obstacle { text: Text, is_conflict: Bool }

pub fn obstacles(saved: Tournament) -> List<Obstacle> {
  // Nobody is told that a draw is ready if it can't be completed, or has two names alike.
  claim if result.is_empty() and not saved.has_begun() {
    draw.is_on_course(saved) and saved.has_distinct_names()
  }

  // And nothing else is held against one. The store checks its format and its ids.
  claim if draw.is_on_course(saved)
      and saved.fits_its_format()
      and saved.has_distinct_ids()
      and (saved.has_begun() or saved.has_distinct_names()) {
    result.is_empty()
  } by {
    counting.every_place_is_taken(saved)
    counting.every_region_fits(saved)
    counting.limits_can_fill_a_group(saved)
  }

  if saved.has_begun() { return [] }
  var found = unfinished_work(saved).map(text => Obstacle { text, is_conflict: false })
  for text in tight_limits(saved)
      + crowded_pots(saved)
      + crowded_regions(saved)
      + alike_names(saved) {
    found.push(Obstacle { text, is_conflict: true })
  }

  // By de Werra's theorem on coloring a bipartite graph's edges, the counts above decide it. That
  // goes for byes too: count each as a team from a region of its own, and then reletter the groups.
  // The search confirms it, and comes last because it can be slow on a draw that they rule out.
  if found.is_empty() and not draw.is_on_course(saved) {
    found.push(Obstacle { text: "No draw fits these pots and limits.", is_conflict: true })
  }

  found
}

fn unfinished_work(saved: Tournament) -> List<Text> {
  claim result.is_empty()
    == (saved.teams.size >= saved.details.places()
      and every team in saved.teams { team.pot is not none })

  var work = List<Text>()
  missing = saved.details.places() - saved.teams.size
  if missing > 0 {
    work.push(
      "{missing.with_noun("more team has", "more teams have")} to enter, to fill all {saved.details.places()} places."
        + offer_of_byes(saved.details, missing)
    )
  }

  unseeded = saved.teams.count(team => team.pot is none)
  if unseeded > 0 {
    work.push("{unseeded.with_noun("team has", "teams have")} no pot yet.")
  }

  work
}

// It's empty unless the format would allow a bye for every team that's missing.
fn offer_of_byes(details: Details, missing: Int) -> Str {
  if details.pot_count < min_pots_for_byes or details.byes.size + missing >= details.group_count {
    return ""
  }

  if missing == 1 {
    " A bye could fill its place instead."
  } else {
    " Byes could fill their places instead."
  }
}

// This can be told before anyone has entered.
fn tight_limits(saved: Tournament) -> List<Text> {
  most = saved.details.regions.sum(region => region.limit)
  if most >= saved.details.pot_count { return [] }
  subject: Str = if saved.details.byes.is_empty() { "A group" } else { "A group without a bye" }
  [
    "{subject} needs {saved.details.pot_count} teams, but the regions' limits add up to only {most}.",
  ]
}

// A pot that's short isn't reported, since a team is then missing, unseeded or in a crowded pot.
fn crowded_pots(saved: Tournament) -> List<Text> {
  claim result.is_empty() == every pot in 0..saved.details.pot_count {
    saved.pot_size(pot) <= saved.details.places_in(pot)
  }

  group_count = saved.details.group_count
  var conflicts = List<Text>()
  for pot in 0..saved.details.pot_count {
    (count, places) = (saved.pot_size(pot), saved.details.places_in(pot))
    if count <= places { continue }
    if places == group_count {
      conflicts.push("{pot_name(pot)} has {count} teams, but there are only {group_count} groups.")
    } else {
      byes = (group_count - places).with_noun("group has a bye", "groups have byes")
      conflicts.push("{pot_name(pot)} has {count} teams and takes only {places}, since {byes}.")
    }
  }

  conflicts
}

fn crowded_regions(saved: Tournament) -> List<Text> {
  claim result.is_empty()
    == every region in saved.details.regions { counting.has_room_for(saved, region) }

  group_count = saved.details.group_count
  var conflicts = List<Text>()
  for region in saved.details.regions {
    count: Int = saved.teams.count(team => team.entry.region_id == region.id)
    room = region.limit * group_count
    if count > room {
      conflicts.push(
        "{region.name} has {count} teams, but {group_count} groups can hold only {room} of them. "
          + "Its limit would have to be {count.ceil_div(group_count)}."
      )
    }
  }

  conflicts
}

// Only an earlier release can have saved these.
fn alike_names(saved: Tournament) -> List<Text> {
  claim result.is_empty() == saved.has_distinct_names()

  names.repeats(saved.team_names()).map(repeat => in_words(repeat, "teams"))
    + names.repeats(saved.region_names()).map(repeat => in_words(repeat, "regions"))
}

fn in_words(repeat: names.Repeat, noun: Str) -> Text {
  if repeat.name.is_empty() {
    return "{repeat.count} {noun} have names that can't be seen."
  }

  "{repeat.count} {noun} are called {repeat.name}."
}

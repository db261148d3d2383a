// What officials do to a tournament before its draw.
import calls { Edit, Seen }
import server/backend { Staff, Tx }
import ../share/choices { Details, Group, Region, max_teams, min_pots_for_byes }
import ../share/labels { group_name }
import ./access
import ./changes
import ./following { Lineup, PublicTeam }
import ./names
import ./state { State }
import ./tournament { Team, Tournament }

export mutation create(_: Staff, edit db: State, edit tx: Tx, details: Details) -> Text {
  cup = Tournament { details: checked(details) }
  check_title_is_free(db, cup.details.title)
  id = tx.new_id()
  db.tournaments.insert(id, cup)
  id
}

export mutation update(_: Staff, edit db: State, id: Text, change: Edit<Details>) -> Details {
  // Every team stays, and keeps its pot unless that's removed. So a bye costs no team its pot.
  claim if succeeds {
    (old db).tournaments.row(id) is some(was)
      and db.tournaments.row(id) is some(now)
      and now.teams.size == was.teams.size
      and every at, team in was.teams {
        is_removed = team.pot is some(pot) and pot >= now.details.pot_count
        now.teams[at] == if is_removed { Team { ..team, pot: none } } else { team }
      }
  }

  var saved = access.to_prepare(db, id)
  details = checked(change.over(saved.details))
  if not names.are_alike(details.title, saved.details.title) {
    check_title_is_free(db, details.title)
  }

  check_keeps_teams(details, saved)
  check_teams_stay_put(details, saved)
  spec before = saved
  saved.details = details
  for edit team in saved.teams {
    if team.pot is some(pot) and pot >= details.pot_count { team.pot = none }
  }

  prove if before.fits_its_format() { saved.fits_its_format() }
  db.tournaments.put(id, saved)
  details
}

export mutation set_pot(_: Staff, edit db: State, id: Text, seen: Seen<PublicTeam>, pot: Int?) {
  var saved = access.to_prepare(db, id)
  at = access.find_team(saved, seen.value.id)
  team = PublicTeam(saved.teams[at])
  seen.check_unchanged(team, "Someone has just changed {team.entry.name}, so it wasn't moved.")
  if pot is some(chosen) and not (0 <= chosen < saved.details.pot_count) {
    fail calls.invalid("This tournament has only {saved.details.pot_count} pots.")
  }

  saved.teams[at].pot = pot
  db.tournaments.put(id, saved)
}

export mutation delete(_: Staff, edit db: State, seen: Seen<Lineup>) {
  id = seen.value.id
  seen.check_unchanged(Lineup(id, access.to_prepare(db, id)))
  db.tournaments.remove(id)
}

fn check_title_is_free(db: State, title: Str) {
  if db.tournaments.count_by(it => it.title, names.key_of(title)) > 0 {
    fail calls.invalid("There's already a tournament called {title}.")
  }
}

fn check_keeps_teams(details: Details, saved: Tournament) {
  claim succeeds
    == (saved.teams.size <= details.places()
      and every team in saved.teams { details.region(team.entry.region_id) is not none })

  if details.places() < saved.teams.size {
    fail calls.invalid(
      "That makes {details.places()} places, but {saved.teams.size} teams have entered."
    )
  }

  for team in saved.teams {
    if details.region(team.entry.region_id) is none {
      fail calls.invalid(
        "{saved.region_of(team).name} can't be removed, since {team.entry.name} is from there."
      )
    }
  }
}

fn check_teams_stay_put(details: Details, saved: Tournament) {
  claim if succeeds {
    every region in details.regions { changes.moves_no_team(saved, region) }
  }

  for region in details.regions { check_may_take_its_name(region, saved) }
}

fn check_may_take_its_name(region: Region, saved: Tournament) {
  claim succeeds == changes.moves_no_team(saved, region)

  holders = saved.details.regions.filter(was => names.are_alike(was.name, region.name))

  // It may keep its name, even one that an earlier release let another region share.
  if holders.any(holder => holder.id == region.id) { return }
  holder = holders.first_where(it => saved.has_teams_from(it.id) or saved.has_teams_from(region.id))
    else return
  refusal = match saved.details.region(region.id) {
    some(was) => "{was.name} can't be renamed {holder.name}"
    none => "A new region can't be called {holder.name}"
  }

  fail calls.invalid("{refusal}, since that name was another region's and one of them has teams.")
}

// Tidies what was typed, or says the first thing that's wrong with it.
fn checked(typed: Details) -> Details {
  claim if succeeds { result.places() <= max_teams and result.has_valid_byes() }

  var details = Details { ..typed, byes: checked_byes(typed) }
  check_places(details)
  check_region_rows(typed.regions)
  details.title = names.checked(typed.title)

  // allow(slow-guard): a name has at most 40 characters.
  for edit region in details.regions { region.name = names.checked(region.name) }
  check_none_listed_twice(details.regions)
  details
}

// These are sorted, so that ticking the same groups in another order isn't a change.
fn checked_byes(typed: Details) -> List<Group> {
  claim if succeeds { Details { ..typed, byes: result }.has_valid_byes() }

  // A group that has been removed takes its bye with it.
  byes = typed.byes.filter(group => group < typed.group_count).sorted()
  for group in byes {
    if byes.count(other => other == group) > 1 {
      fail calls.invalid("{group_name(group)} can have only one bye.")
    }
  }

  if not byes.is_empty() and typed.pot_count < min_pots_for_byes {
    fail calls.invalid(
      "Byes need {min_pots_for_byes} pots or more, so that every team has an opponent."
    )
  }

  if byes.size >= typed.group_count {
    fail calls.invalid("At least one group has to be without a bye.")
  }

  byes
}

fn check_places(details: Details) {
  if details.places() > max_teams {
    fail calls.invalid(
      "{details.format()} make {details.places()} teams, and a draw takes at most {max_teams}."
    )
  }
}

// The form gives each of its rows an id.
fn check_region_rows(regions: [Region]) {
  if not (1 <= regions.size <= max_teams) {
    fail calls.invalid("List from 1 to {max_teams} regions.")
  }

  if Set.of(regions.map(region => region.id)).size < regions.size {
    fail calls.invalid("Two regions have been mixed up. Remove one and add it again.")
  }
}

// The refusal names the first row that repeats one above it.
fn check_none_listed_twice(regions: [Region]) {
  repeats = names.repeats(regions.map(region => Text(region.name)))
  if repeats.map(repeat => repeat.second_at).min() is some(at) {
    fail calls.invalid("The region {regions[at].name} is listed twice.")
  }
}

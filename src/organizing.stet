// What officials do to a tournament before its draw.
import calls
import server/backend { Staff, Tx }
import ./names
import ./state { State }
import ./tournament { Details, Name, Title, Tournament, max_teams }

export mutation create(_: Staff, edit db: State, edit tx: Tx, details: Details) -> Text {
  id = tx.new_id()
  db.tournaments.insert(id, Tournament { details: checked(details) })
  id
}

// Tidies what was typed, or says what's wrong with it.
fn checked(typed: Details) -> Details {
  if typed.places() > max_teams {
    fail calls.invalid(
      "{typed.group_count} groups of {typed.pot_count} make {typed.places()} teams, and a draw takes at most {max_teams}."
    )
  }

  if not (1 <= typed.regions.size <= max_teams) {
    fail calls.invalid("List from 1 to {max_teams} regions.")
  }

  if Set.of(typed.regions.map(region => region.id)).size < typed.regions.size {
    fail calls.invalid("Two regions have been mixed up. Remove one and add it again.")
  }

  var details = copy typed
  details.title = Title.of(names.tidy(typed.title)) else panic("tidying only removes spaces")
  for edit region in details.regions {
    region.name = Name.of(names.tidy(region.name)) else panic("tidying only removes spaces")
  }

  if names.first_repeat(details.regions.map(region => Text(region.name))) is some(name) {
    fail calls.invalid("The region {name} is listed twice.")
  }

  details
}

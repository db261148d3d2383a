// Entering teams, and editing or withdrawing them. Each `id` is a tournament's.
import calls { Edit, Seen }
import server/backend { Staff, Tx, User }
import ../share/choices { Entry, Name }
import ./access
import ./following { PublicTeam }
import ./names
import ./roles { Role }
import ./state { database, State }
import ./tournament { Team, Tournament }

pub data EnteredBy { team_id: Text, is_own: Bool, secretary: Text }

// Who entered each of the teams that the user manages, which are a secretary's own and all of an
// official's. The page takes the stars and the "Entered by" column from this, also after the
// freeze. Until then, these are the teams that it offers to edit or withdraw.
export query entered_by(user: User?, db: State, id: Text) -> List<EnteredBy> by anyone {
  person = user else return []
  teams = access.to_follow(db, id).teams.filter(team => access.manages_team(person, team))
  teams.map(team => EnteredBy {
    team_id: team.id,
    is_own: team.secretary_id == person.id,
    secretary: access.name_of(db, person.id, person.role, team.secretary_id) else "",
  })
}

// A page that has been open since an earlier release still asks for `entered_by` by this name.
export query changeable(user: User?, db: State, id: Text) -> List<EnteredBy> by anyone {
  entered_by(user, db, id)
}

pub data TeamEmail { team_id: Text, email: Text }

// The email address of whoever entered each team. These aren't in `entered_by`, since every tab
// asks for that, and only an official's Teams tab is sent them. A query that takes `db` can't read
// the accounts.
export query emails(staff: Staff, id: Text) -> List<TeamEmail> {
  (db, accounts, reader) = (database.state(), database.members(), User.of_staff(staff))
  access.to_follow(db, id).teams.map(team => TeamEmail {
    team_id: team.id,
    email: access.contact_of(db, accounts, reader, team.secretary_id).email,
  })
}

export mutation enter(user: User, edit db: State, edit tx: Tx, id: Text, entry: Entry) {
  var saved = access.to_prepare(db, id)
  if saved.teams.size >= saved.details.places() {
    fail calls.invalid("All {saved.details.places()} places have been taken.")
  }

  team_id = tx.new_id()
  saved.teams.push(Team {
    id: team_id,
    entry: checked(entry, saved, team_id),
    secretary_id: user.id,
  })

  db.tournaments.put(id, saved)
}

export mutation update(
  user: User,
  edit db: State,
  id: Text,
  team_id: Text,
  change: Edit<Entry>,
) -> Entry {
  // Every team keeps its pot, unless a secretary has changed its name or region.
  claim if succeeds {
    (old db).tournaments.row(id) is some(was)
      and db.tournaments.row(id) is some(now)
      and now.teams.size == was.teams.size
      and every at, team in was.teams {
        is_kept = now.teams[at].entry == team.entry or user.role >= Role.official.rank()
        now.teams[at].pot == if is_kept { team.pot } else { none }
      }
  }

  // A form that's sent back as it came changes nothing, whichever release saved the entry.
  claim if succeeds
      and (old db).tournaments.row(id) is some(was)
      and was.teams.first_where(team => team.id == team_id) is some(team)
      and change.over(team.entry) == team.entry {
    db.tournaments.row(id) == was
  }

  var saved = access.to_prepare(db, id)
  at = access.find_team_to_change(saved, user, team_id)
  typed = change.over(saved.teams[at].entry)
  if typed == saved.teams[at].entry { return typed }  // Tidying an old name would cost it its pot.
  entry = checked(typed, saved, team_id)
  spec before = saved.teams

  // Under another name it may be another team, and from another region it avoids other teams.
  if entry != saved.teams[at].entry and not access.may_choose_pots(user) {
    saved.teams[at].pot = none
  }

  saved.teams[at].entry = entry
  prove if before[at].secretary_id == user.id {
    saved.teams.filter(team => team.secretary_id != user.id)
      == before.filter(team => team.secretary_id != user.id)
  }

  db.tournaments.put(id, saved)
  entry
}

export mutation withdraw(user: User, edit db: State, id: Text, seen: Seen<PublicTeam>) {
  var saved = access.to_prepare(db, id)
  at = access.find_team_to_change(saved, user, seen.value.id)
  seen.check_unchanged(PublicTeam(saved.teams[at]))
  _ = saved.teams.remove(at)
  db.tournaments.put(id, saved)
}

// Tidies what was typed for this team, or says what's wrong with it.
fn checked(typed: Entry, saved: Tournament, team_id: Str) -> Entry {
  name: Name = names.checked(typed.name)
  if saved.teams.any(team => team.id != team_id and names.are_alike(team.entry.name, name)) {
    fail calls.invalid("A team called {name} has already been entered.")
  }

  if saved.details.region(typed.region_id) is none {
    fail calls.invalid("That region isn't in this tournament. Choose another.")
  }

  Entry { name, region_id: typed.region_id }
}

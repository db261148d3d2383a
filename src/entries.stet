// Entering teams, and editing or withdrawing them. Each `id` is a tournament's.
import calls { Edit, Seen }
import server/backend { Staff, Tx, User }
import ../share/choices { Entry, Name }
import ./access
import ./following { PublicTeam }
import ./names
import ./roles { Role }
import ./state { database, State }
import ./tournament { Team, Tournament }

pub data ChangeableTeam { team_id: Text, is_own: Bool, secretary: Text }

// The teams that the user may edit or withdraw while entries are open.
export query changeable(user: User?, db: State, id: Text) -> List<ChangeableTeam> by anyone {
  person = user else return []
  teams = access.to_follow(db, id).teams.filter(team => access.may_change_team(person, team))
  teams.map(team => ChangeableTeam {
    team_id: team.id,
    is_own: team.secretary_id == person.id,
    secretary: access.name_of(db, person.id, person.role, team.secretary_id) else "",
  })
}

pub data TeamEmail { team_id: Text, email: Text }

// The email address of whoever entered each team. A query that takes `db` can't read the accounts.
export query emails(_: Staff, id: Text) -> List<TeamEmail> {
  teams = access.to_follow(database.state(), id).teams
  accounts = database.members()
  teams.map(team => {
    account = accounts.get(team.secretary_id) else panic("only an unused account can be removed")
    TeamEmail { team_id: team.id, email: account.name }
  })
}

export mutation enter(user: User, edit db: State, edit tx: Tx, id: Text, entry: Entry) {
  var saved = access.to_prepare(db, id)
  if saved.teams.size >= saved.details.places() {
    fail calls.invalid("All {saved.details.places()} places have been taken.")
  }

  team_id = tx.new_id()
  saved.teams.push(Team {
    id: team_id,
    entry: checked(entry, saved, team_id),
    secretary_id: user.id,
  })

  db.tournaments.put(id, saved)
}

export mutation update(
  user: User,
  edit db: State,
  id: Text,
  team_id: Text,
  change: Edit<Entry>,
) -> Entry {
  // Every team keeps its pot, unless a secretary has changed its name or region.
  claim if succeeds {
    (old db).tournaments.row(id) is some(was)
      and db.tournaments.row(id) is some(now)
      and now.teams.size == was.teams.size
      and every at, team in was.teams {
        is_kept = now.teams[at].entry == team.entry or user.role >= Role.official.rank()
        now.teams[at].pot == if is_kept { team.pot } else { none }
      }
  }

  // A form that's sent back as it came changes nothing, whichever release saved the entry.
  claim if succeeds
      and (old db).tournaments.row(id) is some(was)
      and was.teams.first_where(team => team.id == team_id) is some(team)
      and change.over(team.entry) == team.entry {
    db.tournaments.row(id) == was
  }

  var saved = access.to_prepare(db, id)
  at = access.find_team_to_change(saved, user, team_id)
  typed = change.over(saved.teams[at].entry)
  if typed == saved.teams[at].entry { return typed }  // Tidying an old name would cost it its pot.
  entry = checked(typed, saved, team_id)
  spec before = saved.teams

  // Under another name it may be another team, and from another region it avoids other teams.
  if entry != saved.teams[at].entry and not access.may_choose_pots(user) {
    saved.teams[at].pot = none
  }

  saved.teams[at].entry = entry
  prove if before[at].secretary_id == user.id {
    saved.teams.filter(team => team.secretary_id != user.id)
      == before.filter(team => team.secretary_id != user.id)
  }

  db.tournaments.put(id, saved)
  entry
}

export mutation withdraw(user: User, edit db: State, id: Text, seen: Seen<PublicTeam>) {
  var saved = access.to_prepare(db, id)
  at = access.find_team_to_change(saved, user, seen.value.id)
  seen.check_unchanged(PublicTeam(saved.teams[at]))
  _ = saved.teams.remove(at)
  db.tournaments.put(id, saved)
}

// Tidies what was typed for this team, or says what's wrong with it.
fn checked(typed: Entry, saved: Tournament, team_id: Str) -> Entry {
  name: Name = names.checked(typed.name)
  if saved.teams.any(team => team.id != team_id and names.are_alike(team.entry.name, name)) {
    fail calls.invalid("A team called {name} has already been entered.")
  }

  if saved.details.region(typed.region_id) is none {
    fail calls.invalid("That region isn't in this tournament. Choose another.")
  }

  Entry { name, region_id: typed.region_id }
}

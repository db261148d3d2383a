// Who may see and do what. Queries and mutations get their rows from these functions, and don't
// test the user themselves.
import calls
import server/backend { User }
import server/members { Members }
import server/private_rows
import ./roles { Role }
import ./state { State }
import ./tournament { Team, Tournament }

// Anyone may follow any tournament. These come newest first, each with its id.
pub fn tournaments(db: State) -> List<(Text, Tournament)> {
  db.tournaments.all().reversed().to_list()
}

pub fn to_follow(db: State, id: Str) -> Tournament {
  db.tournaments.get(id)
    else fail calls.not_found("That tournament doesn't exist, or has been deleted.")
}

// Returns a tournament that's to be changed in any way but by a ball.
pub fn to_prepare(db: State, id: Str) -> Tournament {
  saved = to_follow(db, id)
  if saved.has_begun() {
    fail calls.invalid("The first ball has been drawn, so the entries and conditions are frozen.")
  }

  saved
}

pub fn may_choose_pots(user: User) -> Bool { roles.is_official(user.role) }

// They may see who entered it, and change it until the first ball.
pub fn manages_team(user: User, team: Team) -> Bool {
  roles.is_official(user.role) or team.secretary_id == user.id
}

// Returns the team's position among the tournament's.
pub fn find_team(saved: Tournament, team_id: Str) -> Int {
  saved.teams.find_where(team => team.id == team_id)
    else fail calls.not_found("That team has been withdrawn.")
}

pub fn find_team_to_change(saved: Tournament, user: User, team_id: Str) -> Int {
  at = find_team(saved, team_id)
  if not manages_team(user, saved.teams[at]) {
    fail calls.forbidden("Only that team's secretary or an official can change it.")
  }

  at
}

// Returns none unless the reader is that person or an official.
pub fn name_of(db: State, reader_id: Str, reader_rank: Int, person_id: Str) -> Text? {
  claim if result is not none {
    roles.is_official(reader_rank) or db.names.row(person_id)?.owner == reader_id
  }

  stored = try db.names.get(person_id)
  owner: Str = if roles.is_official(reader_rank) { stored.owner } else { reader_id }
  Text(try stored.read(private_rows.read_as(owner)))
}

pub data Contact { name: Text = "", email: Text = "" }

// The Teams tab's addresses and the download's come from here. It's blank unless the reader is that
// person or an official.
pub fn contact_of(db: State, accounts: Members, reader: User?, person_id: Str) -> Contact {
  claim if reader is some(user) and (user.id == person_id or user.role >= Role.official.rank()) {
    accounts.get(person_id)?.name == result.email
  } else {
    result.name == "" and result.email == ""
  }

  user = reader else return Contact {}
  if user.id != person_id and not roles.is_official(user.role) { return Contact {} }
  account = accounts.get(person_id) else panic("only an unused account can be removed")
  Contact { name: name_of(db, user.id, user.role, person_id) else "", email: account.name }
}

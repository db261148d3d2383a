// How a tournament may change. `State.rules` asks these after every mutation. `was` is none for a
// tournament that's being created, and `now` is none for one that's being deleted.
import ./tournament { Tournament }

// This is all that a secretary may do.
pub fn is_only_to_own_entries(was: Tournament?, now: Tournament?, user_id: Str) -> Bool {
  before = was else return false
  after = now else return false
  before.details == after.details
    and before.teams.filter(team => team.secretary_id != user_id)
      == after.teams.filter(team => team.secretary_id != user_id)
    and after.teams.all(
      team => team.pot == before.teams.first_where(other => other.id == team.id)?.pot
    )
}

pub fn adds_only_own_teams(was: Tournament?, now: Tournament?, user_id: Str) -> Bool {
  after = now else return true
  after.teams.all(team => {
    team.secretary_id == user_id
      or (was is some(before)
        and before.teams.any(
          other => other.id == team.id and other.secretary_id == team.secretary_id
        ))
  })
}

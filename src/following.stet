// What anyone may read. These queries don't take the user, so the server runs each of them once
// for all the visitors who are following it.
import ./access
import ./state { State }
import ./tournament { Details }

pub data Summary { key id: Text, details: Details }

export query list(db: State) -> List<Summary> by anyone {
  access.tournaments(db).map(((id, saved)) => Summary { id, details: saved.details })
}

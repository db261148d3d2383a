// Who may see and do what. Queries and mutations get their rows from these functions, and don't
// test the user themselves.
import ./state { State }
import ./tournament { Tournament }

// Anyone may follow any tournament. These come newest first, each with its id.
pub fn tournaments(db: State) -> List<(Text, Tournament)> {
  db.tournaments.all().reversed().to_list()
}

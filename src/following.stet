// What anyone may read. These queries don't take the user, so the server runs each of them once
// for all the visitors who are following it.
import ../share/choices { Details, Entry }
import ./access
import ./commentary { BallReport }
import ./readiness { Obstacle }
import ./state { State }
import ./tournament { Team, Tournament }

// A team as anyone may see it, which is without its secretary.
pub data PublicTeam { key id: Text, entry: Entry, pot: Int? }

pub fn PublicTeam.new(team: Team) -> PublicTeam {
  PublicTeam { id: team.id, entry: team.entry, pot: team.pot }
}

// All that the first ball freezes.
pub data Lineup { id: Text, details: Details, teams: List<PublicTeam> }

pub fn Lineup.new(id: Str, saved: Tournament) -> Lineup {
  Lineup { id, details: saved.details, teams: saved.teams.map(team => PublicTeam(team)) }
}

// A ball names its team by position, so the order matters.
spec fn is_lineup_of(lineup: Lineup, cup: Tournament) -> Bool {
  lineup.details == cup.details
    and lineup.teams.size == cup.teams.size
    and every at, team in cup.teams {
      lineup.teams[at].id == team.id
        and lineup.teams[at].entry == team.entry
        and lineup.teams[at].pot == team.pot
    }
}

pub data Coverage { lineup: Lineup, obstacles: List<Obstacle>, balls: List<BallReport> }

export query coverage(db: State, id: Text) -> Coverage by anyone {
  claim succeeds == (db.tournaments.row(id) is not none)
  claim if succeeds and db.tournaments.row(id) is some(cup) {
    result.lineup.id == id
      and is_lineup_of(result.lineup, cup)
      and result.obstacles == readiness.obstacles(cup)
      and commentary.are_faithful(result.balls, cup.balls)
  }

  saved = access.to_follow(db, id)
  Coverage {
    lineup: Lineup(id, saved),
    obstacles: readiness.obstacles(saved),
    balls: commentary.reports(saved),
  }
}

pub data Summary { key id: Text, details: Details, team_count: Int, drawn_count: Int }

export query list(db: State) -> List<Summary> by anyone {
  access.tournaments(db).map(((id, saved)) => Summary {
    id,
    details: saved.details,
    team_count: saved.teams.size,
    drawn_count: saved.balls.size,
  })
}

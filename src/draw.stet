// Drawing one ball, and what stays true of a tournament from its first ball to its last.
import ./lookahead
import ./placement
import ./tournament { Ball, Tournament }

// Every number up to a pot's largest size divides this, so each team in a pot is as likely.
pub const roll_count = 840

claim every size in 1..=8 { roll_count >= size and roll_count % size == 0 }

pub type Roll = Int where 0 <= it < roll_count

// The teams that the next ball may be, which are those left in the first pot that has any.
pub fn candidates(cup: Tournament) -> List<Int> {
  claim every team in result { cup.board().is_waiting(team) }
  claim every team in result {
    every other in cup.board().teams {
      other.group is not none or cup.board().teams[team].pot <= other.pot
    }
  }

  // None of them is left out.
  claim every team, entrant in cup.board().teams {
    if entrant.group is none and every other in cup.board().teams {
      other.group is not none or entrant.pot <= other.pot
    } {
      result.has(team)
    }
  }

  claim result.is_empty() == cup.board().is_finished()

  current = cup.board()
  waiting = current.waiting()
  first_pot = waiting.map(team => current.teams[team].pot).min()
  waiting.filter(team => current.teams[team].pot == first_pot)
}

// Each pot has one team for each group that has no bye in it, and no team is anywhere else.
pub fn has_full_pots(cup: Tournament) -> Bool {
  claim result
    == ((every pot in 0..cup.details.pot_count { cup.pot_size(pot) == cup.details.places_in(pot) })
      and every team in cup.teams { team.pot is some(pot) and 0 <= pot < cup.details.pot_count })

  for pot in 0..cup.details.pot_count {
    if cup.pot_size(pot) != cup.details.places_in(pot) { return false }
  }

  cup.teams.all(team => team.pot is some(pot) and 0 <= pot < cup.details.pot_count)
}

// The draw has broken no rule so far, and can be completed without breaking one.
pub fn is_on_course(cup: Tournament) -> Bool {
  claim result == (has_full_pots(cup) and lookahead.can_be_finished(cup.board()))

  proof lookahead.legal_if_it_can_be_finished(cup.board())
  has_full_pots(cup) and cup.board().keeps_the_rules() and lookahead.can_finish(cup.board())
}

spec fn is_drawn(cup: Tournament, team: Int) -> Bool {
  any ball in cup.balls { ball.team == team }
}

// Every team in an earlier pot than this team's has been drawn.
spec fn is_in_first_pot_left(cup: Tournament, team: Int) -> Bool {
  every at, other in cup.teams {
    if cup.teams.get(team)?.pot is some(pot) and other.pot is some(earlier) and earlier < pot {
      is_drawn(cup, at)
    }
  }
}

pub spec fn follows_the_rules(cup: Tournament, ball: Ball) -> Bool {
  not is_drawn(cup, ball.team)
    and is_in_first_pot_left(cup, ball.team)
    and placement.is_first_that_works(cup.board(), ball.team, ball.placement.group)
    and placement.has_true_reasons(cup.board(), ball.team, ball.placement)
}

// Whether this ball may come next.
pub fn is_fair(cup: Tournament, ball: Ball) -> Bool {
  claim if result { follows_the_rules(cup, ball) }

  candidates(cup).has(ball.team)
    and cup.board().keeps_the_rules()
    and placement.place(cup.board(), ball.team) == ball.placement
}

pub fn with_next_ball(cup: Tournament, roll: Roll, official_id: Str, now: Moment) -> Tournament {
  require is_on_course(cup) and not cup.board().is_finished()
  claim is_on_course(result)
  claim result.details == cup.details and result.teams == cup.teams
  claim result.balls.size == cup.balls.size + 1 and result.balls[..cup.balls.size] == cup.balls
  claim result.balls.last() is some(ball)
    and is_fair(cup, ball)
    and ball.official_id == official_id
    and ball.drawn_at == now

  claim result.balls.last()?.team == candidates(cup)[roll % candidates(cup).size]

  // So a press never gets stuck, whichever team comes out.
  claim never panics except ["deep recursion"]

  in_pot = candidates(cup)
  team = in_pot[roll % in_pot.size]
  placed = placement.place(cup.board(), team) else never
  spec moved = cup.board().placing(team, placed.group)

  var next = copy cup
  next.balls.push(Ball { team, placement: placed, official_id, drawn_at: now })
  prove identical(next.board(), moved)
  next
}

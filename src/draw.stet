// Drawing one ball, and what stays true of a tournament from its first ball to its last.
import ./lookahead
import ./placement
import ./tournament { Ball, Tournament }

// Every number up to a pot's largest size divides this, so each team in a pot is as likely.
pub const roll_count = 840

pub type Roll = Int where 0 <= it < roll_count

// The teams that the next ball may be, which are those left in the first pot that has any.
pub fn candidates(cup: Tournament) -> List<Int> {
  current = cup.board()
  waiting = current.waiting()
  first_pot = waiting.map(team => current.teams[team].pot).min()
  waiting.filter(team => current.teams[team].pot == first_pot)
}

pub fn has_full_pots(cup: Tournament) -> Bool {
  for pot in 0..cup.details.pot_count {
    if cup.teams.count(team => team.pot == pot) != cup.details.group_count { return false }
  }

  cup.teams.all(team => team.pot is some(pot) and 0 <= pot < cup.details.pot_count)
}

// The draw has broken no rule so far, and can be completed without breaking one.
pub fn is_on_course(cup: Tournament) -> Bool {
  has_full_pots(cup) and cup.board().keeps_the_rules() and lookahead.can_finish(cup.board())
}

pub fn with_next_ball(cup: Tournament, roll: Roll, official_id: Str, now: Moment) -> Tournament {
  require is_on_course(cup) and not cup.board().is_finished()

  in_pot = candidates(cup)
  team = in_pot[roll % in_pot.size]
  placed = placement.place(cup.board(), team) else never
  var next = copy cup
  next.balls.push(Ball { team, placement: placed, official_id, drawn_at: now })
  next
}

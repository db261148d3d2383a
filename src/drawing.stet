// An official's press of the button.
import calls { Seen }
import server/backend { After, Staff, Tx }
import ../share/labels { group_name }
import ../share/pressing { too_late }
import ./access
import ./draw { Roll }
import ./following { Lineup }
import ./readiness
import ./state { State }
import ./tournament { Tournament }

// A press names the ball that it's for, counting from 1, so a second press for that ball draws
// nothing. The team is chosen only now, so there's no order to find out in advance.
export mutation press(_: Staff, seen: Seen<Lineup>, number: Int) -> After<Press, ()> {
  claim succeeds and result.value.number == number and result.value.seen.value == seen.value
  claim succeeds
    and any Random.below(count) returned roll {
      count == draw.roll_count and result.value.roll == roll
    }

  After(Press { seen, number, roll: Random.below(draw.roll_count) })
}

data Press { seen: Seen<Lineup>, number: Int, roll: Roll }

// It's for the next ball of a possible draw, from a screen that's up to date, and no other official
// has drawn in the last three seconds. A first ball also needs names that can be told apart.
spec fn Press.is_in_order(self, cup: Tournament, official_id: Str, now: Moment) -> Bool {
  cup.fits_its_format()
    and cup.has_distinct_ids()
    and (cup.has_begun() or cup.has_distinct_names())
    and draw.is_on_course(cup)
    and (any team in 0..cup.teams.size { cup.group_of(team) is none })
    and @number == cup.balls.size + 1
    and @seen.value == Lineup(@seen.value.id, cup)
    and if cup.balls.last() is some(last) {
      last.official_id == official_id or now >= last.drawn_at + 3s
    }
}

Press is backend.Change {
  fn save(self, _: Staff, edit db: State, edit tx: Tx) {
    spec was = (old db).tournaments.row(@seen.value.id)

    // A press for a ball that's already out draws nothing.
    claim if was is some(cup) and @number <= cup.balls.size { fails }
    claim if fails { identical(db, old db) }

    // One that's accepted draws the ball that it names, and touches no other tournament.
    claim if succeeds {
      was?.balls.size == @number - 1 and db.tournaments.row(@seen.value.id)?.balls.size == @number
    }

    claim db.tournaments.differs_only_at((old db).tournaments, @seen.value.id)

    // The roll alone decides which of the pot's teams that is.
    claim if succeeds and was is some(cup) {
      in_pot = draw.candidates(cup)
      db.tournaments.row(@seen.value.id)?.balls.last()?.team == in_pot[@roll % in_pot.size]
    }

    // A press that's in order is never refused.
    claim if was is some(cup) and @is_in_order(cup, tx.user_id, tx.now) { succeeds }

    id = @seen.value.id
    saved = access.to_follow(db, id)
    check_is_next(saved, @number, tx.user_id, tx.now)
    @seen.check_unchanged(
      Lineup(id, saved),
      "The teams or the conditions have just changed, so nothing was drawn. Check them first.",
    )
    if readiness.obstacles(saved).first() is some(obstacle) {
      fail calls.invalid("The draw can't start. {obstacle.text}")
    }

    if saved.board().is_finished() { fail calls.invalid("Every team has been drawn.") }
    db.tournaments.put(id, draw.with_next_ball(saved, @roll, tx.user_id, tx.now))
  }
}

fn check_is_next(saved: Tournament, number: Int, official_id: Str, now: Moment) {
  if saved.balls.last() is some(last)
      and (number <= saved.balls.size or last.is_together_with(official_id, now)) {
    (name, group) = (saved.teams[last.team].entry.name, group_name(last.placement.group))
    fail calls.invalid("{too_late} {name} went to {group}.")
  }

  if number != saved.balls.size + 1 {
    fail calls.invalid("Ball {saved.balls.size + 1} comes next.")
  }
}

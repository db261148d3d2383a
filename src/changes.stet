// How a tournament may change. `State.rules` asks these after every mutation. `was` is none for a
// tournament that's being created, and `now` is none for one that's being deleted.
import ../share/choices { Region }
import ./draw
import ./names
import ./tournament { Team, Tournament }

// This is all that a secretary may do.
pub fn is_only_to_own_entries(was: Tournament?, now: Tournament?, user_id: Str) -> Bool {
  before = was else return false
  after = now else return false
  before.details == after.details
    and before.balls == after.balls
    and before.teams.filter(team => team.secretary_id != user_id)
      == after.teams.filter(team => team.secretary_id != user_id)
    and after.teams.all(team => team.pot is none or was_in_its_pot(team, before))
}

// An official chooses a pot for the entry that they saw, and never sees its id.
fn was_in_its_pot(team: Team, before: Tournament) -> Bool {
  before.teams.any(other => {
    other.id == team.id and other.entry == team.entry and other.pot == team.pot
  })
}

pub fn adds_only_own_teams(was: Tournament?, now: Tournament?, user_id: Str) -> Bool {
  after = now else return true
  after.teams.all(team => {
    team.secretary_id == user_id
      or (was is some(before)
        and before.teams.any(
          other => other.id == team.id and other.secretary_id == team.secretary_id
        ))
  })
}

// Saved names are left to the first ball, so that two that are alike don't stop other changes.
pub fn repeats_no_name(was: Tournament?, now: Tournament?) -> Bool {
  after = now else return true
  adds_no_repeat(was?.team_names() else [], after.team_names())
    and adds_no_repeat(was?.region_names() else [], after.region_names())
}

fn adds_no_repeat(before: [Text], after: [Text]) -> Bool {
  after.all(name => {
    is_new = after.count(other => other == name) > before.count(other => other == name)
    not is_new or after.count(other => names.are_alike(other, name)) == 1
  })
}

pub fn renames_without_moving(was: Tournament?, now: Tournament?) -> Bool {
  before = was else return true
  after = now else return true
  after.details.regions.all(region => moves_no_team(before, region))
}

// People know a team's region by its name. So a team never comes to be under a name that was
// another region's, and the name that it was under never passes to another region.
// `region` is one of the regions as they are after the change.
pub fn moves_no_team(before: Tournament, region: Region) -> Bool {
  regions = before.details.regions
  keeps_its_name =
    regions.any(earlier => earlier.id == region.id and names.are_alike(earlier.name, region.name))
  keeps_its_name or before.teams.all(team => regions.all(earlier => {
    is_involved = team.entry.region_id == earlier.id or team.entry.region_id == region.id
    not is_involved or not names.are_alike(earlier.name, region.name)
  }))
}

// Later balls aren't held to this, since nobody can mend a name once it's frozen.
pub fn begins_with_distinct_names(was: Tournament?, now: Tournament?) -> Bool {
  after = now else return true
  was?.has_begun() == true or not after.has_begun() or after.has_distinct_names()
}

pub fn respects_the_freeze(was: Tournament?, now: Tournament?) -> Bool {
  if was?.has_begun() != true and now?.has_begun() != true { return true }
  before = was else return false
  after = now else return false
  after.details == before.details and after.teams == before.teams
}

pub fn keeps_every_ball(was: Tournament?, now: Tournament?) -> Bool {
  before = was else return true
  after = now else return before.balls.is_empty()
  after.balls.size >= before.balls.size and after.balls[..before.balls.size] == before.balls
}

pub fn adds_at_most_a_fair_ball(was: Tournament?, now: Tournament?) -> Bool {
  claim if result and was is some(before) and now is some(after) {
    after.balls.size <= before.balls.size + 1
      and if after.balls.get(before.balls.size) is some(ball) {
        draw.follows_the_rules(before, ball)
      }
  }

  after = now else return true
  before = was else return after.balls.is_empty()
  ball = after.balls.get(before.balls.size) else return true
  after.balls.size == before.balls.size + 1 and draw.is_fair(before, ball)
}

// The next press is compared with what this ball says, so that has to be true.
pub fn records_the_press(was: Tournament?, now: Tournament?, user_id: Str, time: Moment) -> Bool {
  after = now else return true
  ball = after.balls.get(was?.balls.size else 0) else return true
  ball.official_id == user_id and ball.drawn_at == time
}

pub fn keeps_presses_apart(was: Tournament?, now: Tournament?, user_id: Str, time: Moment) -> Bool {
  // This has NOTES.md's three seconds, and not the constant that the code uses.
  claim if result
      and was is some(before)
      and now is some(after)
      and after.balls.size > before.balls.size
      and before.balls.last() is some(last) {
    last.official_id == user_id or time >= last.drawn_at + 3s or time <= last.drawn_at - 3s
  }

  before = was else return true
  after = now else return true
  after.balls.size <= before.balls.size
    or before.balls.last()?.is_together_with(user_id, time) != true
}

// A proof starts from any rows at all, and `State.invariants` rules out one that didn't fit.
pub fn goes_on_fitting(was: Tournament?, now: Tournament?) -> Bool {
  was?.fits_its_format() == false or now?.fits_its_format() != false
}

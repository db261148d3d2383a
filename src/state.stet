// What the server saves, and the rules that it follows. Rows are held in memory, and each change is
// synced to a log on disk before the reply is sent.
import server/members
import server/private_rows { Private }
import server/saved_state
import server/store
import ./changes
import ./draw
import ./roles { Role }
import ./tournament { Tournament }

// A form shows the message that follows each `where`.
pub type UserName = Text
  where not it.is_blank() and it.char_count() <= 100, "Enter a name of up to 100 characters."

pub type State {
  // By user id. Tournaments are public, but the people behind them aren't.
  pub names: store.Table<Text, Private<UserName>> = store.Table(),

  // By id.
  pub tournaments: store.Table<Text, Tournament, store.InMemory, TournamentIndexes> = store.Table(),
}

pub State is store.Tables

pub data TournamentIndexes { title: store.Index<Text> }

pub TournamentIndexes is store.Indexes<Text, Tournament> {
  // It isn't unique, since an earlier release let tournaments share a title.
  fn add_keys(edit self, _id: Text, cup: Tournament) { @title.add(cup.title_key()) }
}

pub const database = saved_state.Database<State>.new()

// Users sign in with an email address that they've shown is theirs. Their session is in a cookie.
pub const store_options: saved_state.Options = saved_state.Options {
  members: members.Options {
    token_transport: :cookie,
    names: :confirmed_emails,
    // Any admin can demote or disable another, so that one who leaves can be removed.
    top_role: Role.admin.rank(),
  },
}

pub State is saved_state.Stored {
  keeps_members = true
  keeps_jobs = true
  staff_role = Role.official.rank()  // The lowest rank for an export that takes `Staff`.

  // This runs after every change, whichever mutation, job or sign-up made it. If a rule is broken,
  // nothing is saved. state.tests breaks each one on purpose. A `guard_rule` is only checked then,
  // and a `keeps_rule` is also proved of every mutation, by the line that follows it.
  fn rules(before: State, after: State, edit tx: saved_state.Tx) {
    State { names, tournaments } = after
    (user_id, is_official, time) = (copy tx.user_id, roles.is_official(tx.role), tx.now)

    tx.guard_rule(
      "only an official can set someone else's name",
      is_official or names.all_changes(before.names, (id, _, _) => id == user_id),
    )

    var kept = tx.keeps_rule(
      "a secretary changes only their own entries, and chooses no pot",
      is_official
        or each_cup(before, after, (was, now) => changes.is_only_to_own_entries(was, now, user_id)),
    )
    proved require kept

    kept = tx.keeps_rule(
      "nobody enters a team in someone else's name",
      each_cup(before, after, (was, now) => changes.adds_only_own_teams(was, now, user_id)),
    )
    proved require kept

    tx.guard_rule(
      "no team or region takes another's name",
      each_cup(before, after, changes.repeats_no_name),
    )

    kept = tx.keeps_rule(
      "renaming the regions moves no team to another",
      each_cup(before, after, changes.renames_without_moving),
    )
    proved require kept

    kept = tx.keeps_rule(
      "no draw begins with two teams or regions alike",
      each_cup(before, after, changes.begins_with_distinct_names),
    )
    proved require kept

    // This one compares tournaments with each other, so it isn't in changes.stet.
    kept = tx.keeps_rule(
      "no tournament takes a title that another has",
      tournaments.all_new_values(
        before.tournaments,
        cup => cup.title_key(),
        title => tournaments.count_by(it => it.title, title) == 1,
      ),
    )
    proved require kept

    kept = tx.keeps_rule(
      "entries and conditions freeze at the first ball",
      each_cup(before, after, changes.respects_the_freeze),
    )
    proved require kept

    kept = tx.keeps_rule(
      "a team that has been drawn is never moved or put back",
      each_cup(before, after, changes.keeps_every_ball),
    )
    proved require kept

    kept = tx.keeps_rule(
      "a press puts one team in the first group that works",
      each_cup(before, after, changes.adds_at_most_a_fair_ball),
    )
    proved require kept

    kept = tx.keeps_rule(
      "a ball says who pressed for it, and when",
      each_cup(before, after, (was, now) => changes.records_the_press(was, now, user_id, time)),
    )
    proved require kept

    kept = tx.keeps_rule(
      "officials who press together draw one team",
      each_cup(before, after, (was, now) => changes.keeps_presses_apart(was, now, user_id, time)),
    )
    proved require kept

    kept = tx.keeps_rule(
      "a tournament that fits its format goes on fitting",
      each_cup(before, after, changes.goes_on_fitting),
    )
    proved require kept
  }

  // These hold for every row, so a new release also tests them on the rows that it starts with.
  fn invariants(before: State, after: State, edit checks: saved_state.Checks) {
    State { names, tournaments } = after

    // Its owner may read a name, so that has to be the person whom it names.
    are_own = names.all_changes(before.names, (id, _, now) => now is none or now?.owner == id)
    kept_owners = checks.keeps_rule("a name belongs to the person whom it names", are_own)
    proved require kept_owners

    all_fit =
      tournaments.all_changes(before.tournaments, (_, _, now) => now?.fits_its_format() != false)
    checks.guard_rule("a tournament's teams and regions fit its format", all_fit)

    are_distinct =
      tournaments.all_changes(before.tournaments, (_, _, now) => now?.has_distinct_ids() != false)
    checks.guard_rule("no two teams or regions share an id", are_distinct)

    are_on_course = tournaments.all_changes(before.tournaments, (_, _, now) => {
      cup = now else return true
      not cup.has_begun() or draw.is_on_course(cup)
    })

    kept_on_course = checks.keeps_rule("a draw that has begun can be completed", are_on_course)
    proved require kept_on_course
  }
}

// Whether this holds of each tournament that was created, edited or deleted.
fn each_cup(before: State, after: State, rule: fn(Tournament?, Tournament?) -> Bool) -> Bool {
  after.tournaments.all_changes(before.tournaments, (_, was, now) => rule(was, now))
}

// Scenes on data that an earlier release saved, and that today's rules wouldn't let through.
import calls { Edit }
import server/members
import server/rules
import server/saved_state
import server/scenarios { run_command, start }
import server/store
import ../share/choices { Details }
import ./account { signed_in }
import ./drawing { press_for }
import ./entries { coverage_of, edit_team }
import ./main { server_settings }
import ./organizing { creating_titled, retitling, titles }
import ./readiness { cup_of }
import ./state
import ./tournament { Tournament }

with scenarios

// It has none of State's rules.
type OldState { tournaments: store.Table<Text, Tournament> = store.Table() }

OldState is store.Tables

OldState is saved_state.Stored {
  keeps_members = true

  fn rules(_before: OldState, _after: OldState, edit _tx: saved_state.Tx) {}
}

const old_database = saved_state.Database<OldState>.new()

// Saves these as cup-0, cup-1 and so on, with Ann as every team's secretary.
fn old_release(cups: [Tournament]) -> u8 {
  with saved_state.Store = old_database.open(state.store_options) {
    password = members.hash_password("a-password", old_database)
    old_database.change(rules.no_caller(), (db, tx) => {
      ann = members.add_account(edit tx, "ann@example.com", password, old_database)
      for at, cup in cups {
        var saved = copy cup
        for edit team in saved.teams { team.secretary_id = ann.id }
        db.tournaments.insert("cup-{at}", saved)
      }
    })
  }

  0
}

fn play_on(cups: [Tournament], scene: fn()) {
  scenarios.run(
    main.main,
    autostart: false,
    settings: server_settings(),
    other_programs: _ => old_release(cups),
    () => {
      expect run_command("", program: "old-release").exit_code == 0
      start([])
      scene()
    },
  )
}

test "a save that changes nothing keeps the pot of a team whose name was never tidied" {
  var cup = cup_of(["ns", "ew"])
  cup.teams[2].entry.name = "Crewe\u{a0}Town"
  play_on([cup], () => {
    before = coverage_of("cup-0")
    edit_team(signed_in("ann"), "cup-0", 2, _ => {})
    expect coverage_of("cup-0").lineup.teams[2].pot == 1
    expect coverage_of("cup-0") == before
  })
}

test "two tournaments that share a title can be edited and drawn, but not joined by a third" {
  play_on([cup_of(["ns", "ew"]), cup_of(["ns", "ew"])], () => {
    (admin, was) = (signed_in("admin"), copy coverage_of("cup-0").lineup.details)
    noticed = Details { ..was, notice: "At noon" }
    expect admin.send(Server.organizing.update("cup-0", Edit.of(was, noticed))) == noticed
    admin.send(press_for("cup-0", 1))
    expect admin.send(creating_titled("Spring Cup")) fails e and e.kind is :invalid
    _ = admin.send(retitling("cup-1", "SPRING CUP"))
    expect titles() == ["SPRING CUP", "Spring Cup"]

    _ = admin.send(retitling("cup-1", "Shield"))
    expect admin.send(retitling("cup-1", "Spring Cup")) fails e and e.kind is :invalid
  })
}

// Scenes on data that an earlier release saved, and that today's rules wouldn't let through.
import calls { Edit }
import test_tabs { css, open_tab }
import server/members
import server/rules
import server/saved_state
import server/scenarios { run_command, start }
import server/store
import ../share/choices { Count, Details, Notice, Region, Title }
import ./draw { Roll }
import ./helpers/cups { after_rolls, cup_of, spring_cup }
import ./helpers/downloads { download_rows }
import ./helpers/scenes {
  coverage_of, creating_titled, draw_balls, edit_team, naming_regions, obstacles_to, press_for,
  retitling, titles,
}
import ./helpers/users { signed_in }
import ./main { server_settings }
import ./organizing
import ./placement { Placement }
import ./state
import ./tournament { Ball, Team, Tournament }

with scenarios

// These are the rows as they were before there were byes.
data OldDetails {
  title: Title,
  notice: Notice = "",
  group_count: Count = 4,
  pot_count: Count = 4,
  regions: List<Region>,
}

data OldTournament { details: OldDetails, teams: List<Team> = [], balls: List<Ball> = [] }

// It has none of State's rules.
type OldState { tournaments: store.Table<Text, OldTournament> = store.Table() }

OldState is store.Tables

OldState is saved_state.Stored {
  keeps_members = true

  fn rules(_before: OldState, _after: OldState, edit _tx: saved_state.Tx) {}
}

const old_database = saved_state.Database<OldState>.new()

// Saves these as cup-0, cup-1 and so on, with Ann as every team's secretary.
fn old_release(cups: [Tournament]) -> u8 {
  with saved_state.Store = old_database.open(state.store_options) {
    password = members.hash_password("a-password", old_database)
    old_database.change(rules.no_caller(), (db, tx) => {
      ann = members.add_account(edit tx, "ann@example.com", password, old_database)
      for at, cup in cups {
        Details { title, notice, group_count, pot_count, regions, .. } = cup.details
        details = OldDetails { title, notice, group_count, pot_count, regions }
        var saved = OldTournament { details, teams: cup.teams, balls: cup.balls }
        for edit team in saved.teams { team.secretary_id = ann.id }
        db.tournaments.insert("cup-{at}", saved)
      }
    })
  }

  0
}

fn play_on(cups: [Tournament], scene: fn()) {
  scenarios.run(
    main.main,
    autostart: false,
    settings: server_settings(),
    other_programs: _ => old_release(cups),
    () => {
      expect run_command("", program: "old-release").exit_code == 0
      start([])
      scene()
    },
  )
}

test "a save that changes nothing keeps the pot of a team whose name was never tidied" {
  var cup = cup_of(["ns", "ew"])
  cup.teams[2].entry.name = "Crewe\u{a0}Town"
  play_on([cup], () => {
    before = coverage_of("cup-0")
    edit_team(signed_in("ann"), "cup-0", 2, _ => {})
    expect coverage_of("cup-0").lineup.teams[2].pot == 1
    expect coverage_of("cup-0") == before
  })
}

test "two tournaments that share a title can be edited and drawn, but not joined by a third" {
  play_on([cup_of(["ns", "ew"]), cup_of(["ns", "ew"])], () => {
    (admin, was) = (signed_in("admin"), copy coverage_of("cup-0").lineup.details)
    noticed = Details { ..was, notice: "At noon" }
    expect admin.send(Server.organizing.update("cup-0", Edit.of(was, noticed))) == noticed
    admin.send(press_for("cup-0", 1))
    expect admin.send(creating_titled("Spring Cup")) fails e and e.kind is :invalid
    _ = admin.send(retitling("cup-1", "SPRING CUP"))
    expect titles() == ["SPRING CUP", "Spring Cup"]

    _ = admin.send(retitling("cup-1", "Shield"))
    expect admin.send(retitling("cup-1", "Spring Cup")) fails e and e.kind is :invalid
  })
}

fn cup_with_two_ayrs() -> Tournament {
  var cup = cup_of(["ns", "ew"])
  cup.teams[0].entry.name = "Ayr United"
  cup.teams[1].entry.name = "Ayr\u{a0}United"
  cup
}

test "two teams of one name stop the draw until one is renamed" with test_tabs {
  play_on([cup_with_two_ayrs()], () => {
    (admin, visitor) = (signed_in("admin"), open_tab("/tournaments/cup-0"))
    expect visitor.texts(css(".checklist p")) == ["2 teams are called Ayr United."]
    expect admin.send(press_for("cup-0", 1)) fails e
      and e.message == "The draw can't start. 2 teams are called Ayr United."

    edit_team(admin, "cup-0", 1, second => { second.name = "Bath" })
    expect obstacles_to("cup-0").is_empty()
    admin.send(press_for("cup-0", 1))
  })
}

test "two regions of one name stop the draw until one is renamed" {
  var cup = cup_of(["ns", "ew"])
  cup.details.regions[1].name = "Nor\u{200b}th"
  play_on([cup], () => {
    admin = signed_in("admin")
    expect obstacles_to("cup-0") == ["2 regions are called North."]
    expect admin.send(press_for("cup-0", 1)) fails e
      and e.message == "The draw can't start. 2 regions are called North."

    var mended = copy cup.details
    mended.regions[1].name = "South"
    _ = admin.send(Server.organizing.update("cup-0", Edit.of(cup.details, mended)))
    admin.send(press_for("cup-0", 1))
  })
}

test "a draw that began with alike names carries on to its end" {
  var cup = cup_with_two_ayrs()
  cup.details.regions[1].name = "Nor\u{200b}th"
  play_on([after_rolls(cup, [0])], () => {
    expect obstacles_to("cup-0").is_empty()
    draw_balls(signed_in("admin"), "cup-0", from: 2, through: 4)
    expect coverage_of("cup-0").balls.size == 4
  })
}

fn cup_with_two_marys(title: Title) -> Tournament {
  var cup = spring_cup()
  cup.details.title = title
  cup.teams[0].entry.name = "St Mary's"
  cup.teams[1].entry.name = "St Mary’s"
  cup
}

test "names and titles that have only now become alike come under the same rules" with test_tabs {
  begun = after_rolls(cup_with_two_marys("Şehir Kupası"), [0])
  play_on([begun, cup_with_two_marys("ŞEHİR KUPASI")], () => {
    admin = signed_in("admin")
    draw_balls(admin, "cup-0", from: 2, through: 4)
    rows = download_rows(admin.open_tab("/tournaments/cup-0"))
    expect rows[1..].map(row => row[2]) == ["St Mary's", "Derby", "St Mary’s", "Crewe"]

    expect obstacles_to("cup-1") == ["2 teams are called St Mary's."]
    expect admin.send(press_for("cup-1", 1)) fails e and e.kind is :invalid
    edit_team(admin, "cup-1", 1, second => { second.name = "Bath" })
    draw_balls(admin, "cup-1", through: 4)

    expect admin.send(creating_titled("şehir kupasi")) fails e
      and e.message == "There's already a tournament called şehir kupasi."
    expect titles() == ["ŞEHİR KUPASI", "Şehir Kupası"]
  })
}

test "either of two alike regions with teams can be renamed, while the other keeps the name" {
  var cup = spring_cup()
  cup.details.regions[0].name = "King's"
  cup.details.regions[1].name = "King’s"
  typed: List<Str> = if each(true, false) {
    ["North", "KING'S", "East"]
  } else {
    ["King's", "South", "East"]
  }

  play_on([cup], () => {
    expect obstacles_to("cup-0") == ["2 regions are called King's."]
    _ = signed_in("admin").send(naming_regions("cup-0", typed))
    expect obstacles_to("cup-0").is_empty()
  })
}

test "a draw that began before there were byes has none, keeps its reasons and can be finished" {
  var cup = cup_of(["ns", "ew", "ne"])
  skips: List<List<placement.Skip>> = [[], [:pot_taken], [:dead_end([4, 5])]]
  cup.balls = List.filled_by(3, team => Ball {
    team,
    placement: Placement { group: skips[team].size, skips: skips[team] },
    official_id: "olga",
    drawn_at: Moment.epoch(),
  })

  play_on([cup], () => {
    before = coverage_of("cup-0")
    expect before.lineup.details.byes.is_empty() and before.lineup.details == cup.details
    expect before.balls.map(ball => (ball.team, ball.group)) == [(0, 0), (1, 1), (2, 1)]
    expect before.balls.flat_map(ball => ball.skipped.map(skip => skip.reason)) == [
      "Group A already has N1 from Pot 1.",
      "Group A has room, but that would leave only Group B for N5 (North, Pot 3) and E6 (East, Pot 3). They couldn't both fit.",
    ]

    draw_balls(signed_in("admin"), "cup-0", from: 4, through: 6)
    after = coverage_of("cup-0")
    expect after.balls.size == 6 and after.balls[..3] == before.balls
  })
}

test "a draw that an earlier release completed has a file that agrees with the screen"
    with test_tabs {
  rolls = List.filled_by(16, ball => Roll(ball * 5))
  play_on([after_rolls(cup_of(["nsew", "sewn", "ewns", "wnse"]), rolls)], () => {
    tab = signed_in("admin").open_tab("/tournaments/cup-0")
    var expected: List<List<Text>> = [["Group", "Pot", "Team", "Region", "Contact", "Email"]]
    for group in ["A", "B", "C", "D"] {
      regions = tab.texts(css("[aria-label='Group {group}'] .region"))
      for pot, team in tab.texts(css("[aria-label='Group {group}'] .name")) {
        // OldState has no names.
        expected.push([group, "{pot + 1}", team, regions[pot], "", "ann@example.com"])
      }
    }

    expect expected.size == 17 and download_rows(tab) == expected
  })
}

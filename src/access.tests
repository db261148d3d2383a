import calls { Edit, Seen }
import server/access_test { Customer }
import server/scenarios { Reply, TestClient, anonymous, as_user, checkpoint }
import server/two_worlds
import ../share/choices { Entry }
import ./account
import ./drawing
import ./entries
import ./following
import ./helpers/cups { north, spring_cup, west }
import ./helpers/scenes {
  coverage_of, draw_balls, enter_team, press_for, save_cup, save_cup_of, save_empty_cup, save_teams,
}
import ./helpers/users { invited, joined, mailed_code, signed_in }
import ./main { play }
import ./organizing
import ./people
import ./reset
import ./spreadsheet

// This fails if a user can see or change what's another's, or use what's only for staff. It finds
// each export by itself. What the app is meant to share is listed here.
test "each route keeps users apart" with scenarios {
  set_time_limit(5m)
  access_test.run(play, set_up_users, [
    :shared("/_calls/account/join"),
    :shared("/_calls/reset/*"),
    :shared("/_calls/following/*"),
    :shared_input("/_calls/entries/enter", "id"),
    :shared_input("/_calls/spreadsheet/download", "id"),
    :outlives_removal("/_calls/spreadsheet/download"),  // They can still download as a visitor.
    :shared_input("/_calls/entries/entered_by", "id"),
    :shared_input("/_calls/entries/changeable", "id"),
  ])
}

// The test above lets a `:shared` route send anything. This one plays a scene twice, changing only
// a secret, and fails if any route then sends an outsider something different.
test "only officials can tell what a secretary's email address is" with scenarios {
  set_time_limit(5m)
  two_worlds.run(play, worlds => {
    (admin, outsiders, since) = (signed_in("admin"), [invited("bo").0, anonymous()], checkpoint())
    _ = worlds.secretly_either(
      owner: admin,
      outsiders: outsiders,
      () => admin.post_call(Server.people.invite("Ann", "ann@example.com", :secretary)),
      () => admin.post_call(Server.people.invite("Ann", "amy@example.com", :secretary)),
    )
    is_amy = admin.send(Server.people.list()).any(person => person.email == "amy@example.com")
    login: Str = if is_amy { "amy" } else { "ann" }
    admin.send(Server.reset.set_password(mailed_code(login, since), "a-password"))

    // A scene's random ids depend on its client's name, so that's the same in both worlds.
    signing_in = Server.account.sign_in("{login}@example.com", "a-password")
    (id, secretary) =
      (save_empty_cup(2, 2), as_user("ann").with_login(anonymous().post_call(signing_in)))
    to_draw = save_empty_cup(2, 2)
    for cup in [id, to_draw] { _ = enter_team(secretary, cup, "Ayr", north) }

    // The outsiders will repeat that sign-in, and they aren't meant to know the password.
    secretary.send(Server.account.change_password("a-password", "another-password"))
    for outsider in outsiders { pry_at_first_team(outsider, id) }
    download_once_drawn(outsiders, to_draw)
  })
}

test "only officials can tell what a secretary's name is" with scenarios {
  set_time_limit(5m)
  two_worlds.run(play, worlds => {
    (admin, outsiders, since) = (signed_in("admin"), [joined("bo"), anonymous()], checkpoint())
    _ = worlds.secretly_either(
      owner: admin,
      outsiders: outsiders,
      () => admin.post_call(Server.people.invite("Ann Reid", "ann@example.com", :secretary)),
      () => admin.post_call(Server.people.invite("Zoe Abernethy", "ann@example.com", :secretary)),
    )
    admin.send(Server.reset.set_password(mailed_code("ann", since), "a-password"))
    (id, to_draw, ann) = (save_empty_cup(2, 2), save_empty_cup(2, 2), signed_in("ann"))
    for cup in [id, to_draw] { _ = enter_team(ann, cup, "Ayr", north) }
    for outsider in outsiders { pry_at_first_team(outsider, id) }
    download_once_drawn(outsiders, to_draw)
  })
}

// `two_worlds` can't make up these calls' arguments. It compares their refusals.
fn pry_at_first_team(outsider: TestClient, id: Str) {
  lineup = copy outsider.send(Server.following.coverage(id)).lineup
  team = lineup.teams[0]
  _ = outsider.post_call(Server.entries.enter(id, team.entry))
  _ = outsider.post_call(Server.entries.update(id, team.id, Edit.of(team.entry, team.entry)))
  _ = outsider.post_call(Server.entries.withdraw(id, Seen.of(team)))
  _ = outsider.post_call(Server.drawing.press(Seen.of(lineup), 1))
  _ = outsider.post_call(Server.reset.set_password("a-guess", "a-password"))
}

// Ayr has entered already, and the admin first makes up the rest of the Spring Cup.
fn download_once_drawn(outsiders: [TestClient], id: Str) {
  admin = signed_in("admin")
  admin.send(Server.organizing.set_pot(id, Seen.of(coverage_of(id).lineup.teams[0]), 0))
  save_teams(admin, id, spring_cup(derby_from: west).teams[1..])
  draw_balls(admin, id, through: 4)
  for outsider in outsiders { _ = outsider.send(Server.spreadsheet.download(id)) }
}

test "only officials can tell who entered a team" with scenarios {
  set_time_limit(5m)
  two_worlds.run(play, worlds => {
    (id, to_draw, ann, amy) =
      (save_empty_cup(2, 2), save_empty_cup(2, 2), joined("ann"), joined("amy"))
    outsiders = [invited("bo").0, anonymous()]
    _ = worlds.secretly_either(
      owner: signed_in("admin"),
      outsiders: outsiders,
      () => enter_ayr_in_both(ann, id, to_draw),
      () => enter_ayr_in_both(amy, id, to_draw),
    )
    for outsider in outsiders { pry_at_first_team(outsider, id) }
    download_once_drawn(outsiders, to_draw)
  })
}

fn enter_ayr_in_both(secretary: TestClient, id: Str, other_id: Str) -> Reply {
  ayr = Entry { name: "Ayr", region_id: north }
  secretary.send(Server.entries.enter(other_id, ayr))
  secretary.post_call(Server.entries.enter(id, ayr))
}

// List what a lower role may use after `except`, so that a route that's added later is refused too.
const only_for_admins = """
  /_calls/people/* except /_calls/people/list /_calls/people/invite /_calls/people/withdraw
  /_calls/people/set_disabled
  """

// This is called for each of two users, on one server. If the test can't make an export work, it
// prints a line to add here, and a release waits for that.
fn set_up_users(name: Str) -> Customer {
  (user, signed_out, admin) = (joined(name), joined("old-{name}"), signed_in("admin"))
  expect signed_out.post("/_calls/sign_out", "").status() == 204
  ((clerk, _), (leaver, leaver_id)) =
    (invited("clerk-{name}", :official), invited("left-{name}", :official))
  admin.send(press_for(save_cup_of(["ns", "es"]), 1))
  manage_teams(user, name)
  finished = save_cup(spring_cup(derby_from: west), entered_by: [admin, admin, user])
  draw_balls(admin, finished, through: 4)
  _ = user.send(Server.spreadsheet.download(finished))
  Customer {
    people: [user],
    staff: [copy admin, copy clerk],  // They may see every user's data.
    staff_only: [
      "/_calls/people/*", "/_calls/organizing/*", "/_calls/drawing/*", "/_calls/entries/emails",
    ],
    refused: [(signed_out, "/_calls/account/my_name"), (clerk, only_for_admins)],
    leavers: [(leaver, admin.new_call(Server.people.set_disabled(leaver_id, true)))],
  }
}

// Gives the tests a working request of each kind to copy.
fn manage_teams(secretary: TestClient, name: Str) {
  id = save_empty_cup(2, 2)
  team = enter_team(secretary, id, "{name} United", north)
  reserves = enter_team(secretary, id, "{name} Reserves", north)
  _ = secretary.send(Server.entries.entered_by(id))
  _ = secretary.send(Server.entries.changeable(id))
  _ = secretary.send(Server.entries.update(id, team.id, Edit.of(team.entry, team.entry)))
  secretary.send(Server.entries.withdraw(id, Seen.of(reserves)))
}

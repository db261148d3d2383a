import server/scenarios { anonymous, kill, start }
import ./helpers/cups { east, north, south, spring_cup, west }
import ./helpers/scenes {
  coverage_of, draw_balls, edit_team, enter_team, obstacles_to, press_for, save_cup, save_empty_cup,
}
import ./helpers/users { joined, signed_in }
import ./main { play }
import ./organizing

with scenarios

test "only its secretary or an official edits or withdraws a team" {
  play(() => {
    (id, ann, bo, admin) = (save_empty_cup(2, 2), joined("ann"), joined("bo"), signed_in("admin"))
    for allowed in [copy ann, admin] {
      team = enter_team(ann, id, "Ayr", north)
      moved = Entry { name: "AYR", region_id: south }
      editing = Server.entries.update(id, team.id, Edit.of(team.entry, moved))
      expect bo.send(Server.entries.entered_by(id)).is_empty()
      expect bo.send(editing) fails e and e.kind is :forbidden
      expect bo.send(Server.entries.withdraw(id, Seen.of(team))) fails e and e.kind is :forbidden
      expect anonymous().send(editing) fails e and e.kind is :signed_out

      expect allowed.send(Server.entries.entered_by(id)).map(it => it.secretary) == ["ann"]
      expect allowed.send(editing) == moved
      expect allowed.send(Server.entries.withdraw(id, Seen.of(team))) fails e
        and e.code == "changed_elsewhere"
      allowed.send(Server.entries.withdraw(id, Seen.of(PublicTeam { ..team, entry: moved })))
      expect allowed.send(editing) fails e and e.message == "That team has been withdrawn."
    }
  })
}

test "who entered a team is still given after the first ball, also under the query's old name" {
  play(() => {
    (ann, admin) = (joined("ann"), signed_in("admin"))
    id = save_cup(spring_cup(), entered_by: [ann])
    admin.send(press_for(id, 1))
    for asking in [Server.entries.entered_by(id), Server.entries.changeable(id)] {
      expect anonymous().send(asking).is_empty()
      expect ann.send(asking).map(it => "{it.secretary} {it.is_own}") == ["ann true"]
      expect admin.send(asking).map(it => "{it.secretary} {it.is_own}")
        == ["ann false", "Admin true", "Admin true", "Admin true"]
    }
  })
}

test "an entry needs an account, a name of its own and one of the regions" {
  play(() => {
    (id, ann) = (save_empty_cup(2, 2), joined("ann"))
    expect enter_team(ann, id, " Ayr  United", north).entry.name == "Ayr United"
    expect enter_team(anonymous(), id, "Bath", north) fails e and e.kind is :signed_out
    expect enter_team(ann, id, "ayr united", south) fails e
      and e.message == "A team called ayr united has already been entered."
    expect enter_team(ann, id, "Bath", 9) fails e and e.message.starts_with("That region isn't")
  })
}

test "characters that can't be seen don't make a name, or a different one" {
  name: Str =
    each("Ayr\u{a0}United", "Ayr United\u{200b}", "Ayr Uni\u{ad}ted", "\u{ad}", "\u{3164}")
  play(() => {
    (id, ann) = (save_empty_cup(2, 2), joined("ann"))
    _ = enter_team(ann, id, "Ayr United", north)
    expect enter_team(ann, id, name, north) fails e and e.kind is :invalid
  })
}

test "a name can't reverse the words that follow it" {
  play(() => {
    expect enter_team(joined("ann"), save_empty_cup(2, 2), "Ayr\u{202e}", north).entry.name == "Ayr"
  })
}

test "an edit can't take another team's name, or leave the regions" {
  play(() => {
    (id, ann) = (save_empty_cup(2, 2), joined("ann"))
    (_, team) = (enter_team(ann, id, "Ayr", north), enter_team(ann, id, "Bath", south))
    renaming = Edit.of(team.entry, Entry { ..team.entry, name: " AYR" })
    expect ann.send(Server.entries.update(id, team.id, renaming)) fails e
      and e.message == "A team called AYR has already been entered."
    moving = Edit.of(team.entry, Entry { ..team.entry, region_id: 9 })
    expect ann.send(Server.entries.update(id, team.id, moving)) fails e
      and e.message.starts_with("That region isn't")
  })
}

test "a secretary can't swap two teams' pots by swapping their names" {
  play(() => {
    (id, ann, admin) = (save_empty_cup(2, 2), joined("ann"), signed_in("admin"))
    teams = ["Ayr", "Ayr Reserves"].map(name => enter_team(ann, id, name, north))
    for pot, team in teams {
      admin.send(Server.organizing.set_pot(id, Seen.of(team), pot))
    }

    renamings: List<(Int, Name)> = [(0, "Spare"), (1, "Ayr"), (0, "Ayr Reserves")]
    for (at, name) in renamings {
      was = copy coverage_of(id).lineup.teams[at].entry
      _ = ann.send(Server.entries.update(id, teams[at].id, Edit.of(was, Entry { ..was, name })))
    }

    expect coverage_of(id).lineup.teams.map(team => team.pot) == [none, none]
  })
}

test "a team whose secretary changes its region has no pot until an official chooses again" {
  play(() => {
    (ann, admin) = (joined("ann"), signed_in("admin"))
    id = save_cup(spring_cup(derby_from: west), entered_by: [admin, admin, ann])
    for region_id in [north, east] {
      edit_team(ann, id, 2, crewe => { crewe.region_id = region_id })
      expect coverage_of(id).lineup.teams.map(team => team.pot) == [some(0), some(0), none, some(1)]
      expect obstacles_to(id) == ["1 team has no pot yet."]
      expect admin.send(press_for(id, 1)) fails e
        and e.message == "The draw can't start. 1 team has no pot yet."
    }

    admin.send(Server.organizing.set_pot(id, Seen.of(coverage_of(id).lineup.teams[2]), 1))
    expect obstacles_to(id).is_empty()
  })
}

test "a team keeps its pot through a save that changes nothing, and an official's edit" {
  play(() => {
    (ann, admin) = (joined("ann"), signed_in("admin"))
    id = save_cup(spring_cup(derby_from: west), entered_by: [admin, admin, ann])
    edit_team(ann, id, 2, _ => {})
    expect coverage_of(id).lineup.teams[2].pot == 1
    edit_team(admin, id, 2, crewe => { crewe.region_id = north })
    expect coverage_of(id).lineup.teams[2].pot == 1

    draw_balls(admin, id, through: 4)
    [ayr, bath, crewe, derby] = coverage_of(id).balls.sorted_by(it => it.team).map(it => it.group)
      else panic("four were drawn")
    expect crewe == bath and ayr == derby and ayr != bath
  })
}

test "a team is entered once, even if it's sent again after a restart" {
  play(() => {
    id = save_empty_cup(2, 2)
    same_call = joined("ann").with_header("idempotency-key", "first-entry")
    team = enter_team(same_call, id, "Ayr", north)
    kill()
    start([])
    expect enter_team(same_call, id, "Ayr", north) == team
    expect coverage_of(id).lineup.teams.size == 1
  })
}

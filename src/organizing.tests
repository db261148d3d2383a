import server/scenarios { anonymous }
import ./following
import ./helpers/cups { cup_details, lettered, north, spring_cup, west }
import ./helpers/scenes {
  coverage_of, creating_titled, draw_balls, enter_team, giving_byes, naming_regions, retitling,
  save_cup, save_empty_cup, titles,
}
import ./helpers/users { joined, signed_in }
import ./main { play }

with scenarios

test "only an official creates a tournament, and anyone sees it" {
  play(() => {
    creating = Server.organizing.create(cup_details(4, 4))
    expect anonymous().send(creating) fails e and e.kind is :signed_out
    expect joined("ann").send(creating) fails e and e.kind is :forbidden
    id = signed_in("admin").send(creating)
    expect anonymous().send(Server.following.list()).map(summary => summary.id) == [id]
  })
}

test "a mistake in the format or the regions is explained" {
  play(() => {
    admin = signed_in("admin")
    expect admin.send(Server.organizing.create(cup_details(6, 3))) fails e
      and e.message == "6 groups of 3 make 18 teams, and a draw takes at most 16."

    var details = cup_details(2, 2)
    details.regions[1].name = " north "
    expect admin.send(Server.organizing.create(details)) fails e
      and e.message == "The region north is listed twice."
    details.regions[1] = Region { id: north, name: "South" }
    expect admin.send(Server.organizing.create(details)) fails e and e.message.contains("mixed up")
    details.regions.clear()
    expect admin.send(Server.organizing.create(details)) fails e
      and e.message == "List from 1 to 16 regions."
    details.regions = List.filled_by(17, id => Region { id, name: "Region {id}" })
    expect admin.send(Server.organizing.create(details)) fails e
      and e.message == "List from 1 to 16 regions."
    details.regions.truncate(16)
    expect admin.send(Server.organizing.create(details)) succeeds
  })
}

test "only an official chooses a pot, and not from a screen that's behind" {
  play(() => {
    (id, ann, admin) = (save_empty_cup(2, 2), joined("ann"), signed_in("admin"))
    seen = Seen.of(enter_team(ann, id, "Ayr", north))
    expect ann.send(Server.organizing.set_pot(id, seen, 0)) fails e and e.kind is :forbidden
    for pot in [-1, 2] {
      expect admin.send(Server.organizing.set_pot(id, seen, pot)) fails e
        and e.message == "This tournament has only 2 pots."
    }

    admin.send(Server.organizing.set_pot(id, seen, 1))
    expect admin.send(Server.organizing.set_pot(id, seen, 0)) fails e
      and e.message == "Someone has just changed Ayr, so it wasn't moved."
    expect coverage_of(id).lineup.teams[0].pot == 1
    admin.send(Server.organizing.set_pot(id, Seen.of(coverage_of(id).lineup.teams[0]), none))
    expect coverage_of(id).lineup.teams[0].pot is none
  })
}

test "a new format keeps every team, and empties only the pots that have gone" {
  play(() => {
    (id, admin, was) = (save_empty_cup(2, 4), signed_in("admin"), cup_details(2, 4))
    for i, pot in [0, 1, 2, 3, 3] {
      admin.send(
        Server.organizing.set_pot(id, Seen.of(enter_team(admin, id, "Team {i}", north)), pot)
      )
    }

    expect admin.send(Server.organizing.update(id, Edit.of(was, cup_details(2, 2)))) fails e
      and e.message == "That makes 4 places, but 5 teams have entered."
    without_north = Details { ..was, regions: was.regions.filter(region => region.id != north) }
    expect admin.send(Server.organizing.update(id, Edit.of(was, without_north))) fails e
      and e.message == "North can't be removed, since Team 0 is from there."

    shrinking = Server.organizing.update(id, Edit.of(was, cup_details(2, 3)))
    expect joined("ann").send(shrinking) fails e and e.kind is :forbidden
    _ = admin.send(shrinking)
    expect coverage_of(id).lineup.teams.map(team => team.pot)
      == [some(0), some(1), some(2), none, none]
  })
}

test "a region can't take the name that another had, if either has teams" {
  cases: List<(List<Str>, Str)> = [
    (["South", "North", "East", "West"], "North can't be renamed South"),
    (["Islands", "South", "East", "West", "north"], "A new region can't be called North"),
    (["Islands", "South", "East", "North"], "West can't be renamed North"),
    (["WEST", "South", "East", "Islands"], "North can't be renamed West"),
    (["West", "South", "East"], "North can't be renamed West"),
  ]
  play(() => {
    (id, admin) = (save_cup(spring_cup()), signed_in("admin"))
    before = coverage_of(id)
    for (typed, refusal) in cases {
      expect admin.send(naming_regions(id, typed)) fails e
        and e.message
          == "{refusal}, since that name was another region's and one of them has teams."
      expect coverage_of(id) == before
    }
  })
}

test "teams follow any other renaming, and a later save may use the old name" {
  play(() => {
    (id, admin) = (save_cup(spring_cup()), signed_in("admin"))
    teams = copy coverage_of(id).lineup.teams
    _ = admin.send(naming_regions(id, ["Islands", "South", "East", "West"]))
    _ = admin.send(naming_regions(id, ["Islands", "SOUTH", "East", "West", "North"]))

    // Neither of the last two has teams.
    saved = admin.send(naming_regions(id, ["Islands", "SOUTH", "East", "North", "West"]))
    expect coverage_of(id).lineup.teams == teams and teams[0].pot == 0
    expect teams.map(team => Text(saved.region(team.entry.region_id)?.name else ""))
      == ["Islands", "SOUTH", "East", "SOUTH"]

    swapped = admin.send(naming_regions(save_empty_cup(2, 2), ["South", "North", "East", "West"]))
    expect swapped.region(north)?.name == "South"
  })
}

test "byes that break a rule are refused with the reason, in a new tournament or a saved one" {
  play(() => {
    (id, admin) = (save_empty_cup(2, 2), signed_in("admin"))
    for (details, reason) in [
      (
        cup_details(4, 2, byes: "A"),
        "Byes need 3 pots or more, so that every team has an opponent.",
      ),
      (cup_details(3, 3, byes: "ABC"), "At least one group has to be without a bye."),
      (
        cup_details(5, 4, byes: "ABC"),
        "5 groups of 3 or 4 make 17 teams, and a draw takes at most 16.",
      ),
      (
        cup_details(5, 4, byes: "ABCF"),
        "5 groups of 3 or 4 make 17 teams, and a draw takes at most 16.",
      ),
      (cup_details(4, 4, byes: "BAB"), "Group B can have only one bye."),
    ] {
      expect admin.send(Server.organizing.create(Details { ..details, title: "Shield" })) fails e
        and e.message == reason
      expect admin.send(Server.organizing.update(id, Edit.of(cup_details(2, 2), details))) fails e
        and e.message == reason
    }
  })
}

test "byes aren't among the sixteen places, and only an official gives them" {
  play(() => {
    admin = signed_in("admin")
    id = admin.send(Server.organizing.create(cup_details(5, 4, byes: "EDCB")))
    saved = copy coverage_of(id).lineup.details
    expect saved.places() == 16 and saved.byes == lettered("BCDE")
    expect admin.send(giving_byes(id, "BCD")) fails e
      and e.message == "5 groups of 3 or 4 make 17 teams, and a draw takes at most 16."
    expect joined("ann").send(giving_byes(id, "ABCD")) fails e and e.kind is :forbidden
    expect admin.send(giving_byes(id, "CBED")) == saved
  })
}

test "a bye takes a place that no team has, and costs no team its pot" {
  play(() => {
    (id, admin) = (save_empty_cup(3, 3), signed_in("admin"))
    for i in 0..8 {
      team = enter_team(admin, id, "Team {i}", north)
      admin.send(Server.organizing.set_pot(id, Seen.of(team), 2 - i / 3))
    }

    teams = copy coverage_of(id).lineup.teams
    expect admin.send(giving_byes(id, "AB")) fails e
      and e.message == "That makes 7 places, but 8 teams have entered."
    for groups in ["A", "", "B", "C"] {
      expect admin.send(giving_byes(id, groups)).byes == lettered(groups)
      expect coverage_of(id).lineup.teams == teams
    }

    expect enter_team(admin, id, "Late", north) fails e
      and e.message == "All 8 places have been taken."
  })
}

test "removing a group removes its bye" {
  play(() => {
    (admin, was) = (signed_in("admin"), cup_details(4, 3, byes: "BD"))
    id = admin.send(Server.organizing.create(was))
    shrinking = Server.organizing.update(id, Edit.of(was, Details { ..was, group_count: 3 }))
    expect admin.send(shrinking) == cup_details(3, 3, byes: "B")
  })
}

test "an official deletes a tournament, unless a team has entered since they looked" {
  play(() => {
    (id, ann, admin) = (save_empty_cup(2, 2), joined("ann"), signed_in("admin"))
    while_empty = Server.organizing.delete(Seen.of(coverage_of(id).lineup))
    _ = enter_team(ann, id, "Ayr", north)
    expect admin.send(while_empty) fails e and e.code == "changed_elsewhere"

    deleting = Server.organizing.delete(Seen.of(coverage_of(id).lineup))
    expect ann.send(deleting) fails e and e.kind is :forbidden
    admin.send(deleting)
    expect coverage_of(id) fails e and e.kind is :not_found
  })
}

test "a draw can't be repeated under the same title" {
  play(() => {
    admin = signed_in("admin")
    id = save_cup(spring_cup(derby_from: west))
    draw_balls(admin, id, through: 4)
    expect admin.send(creating_titled("Spring Cup")) fails e
      and e.message == "There's already a tournament called Spring Cup."
    expect admin.send(creating_titled("spring  CUP")) fails e
      and e.message == "There's already a tournament called spring CUP."
    expect admin.send(creating_titled("Spr\u{200b}ing Cup")) fails e and e.kind is :invalid

    second = admin.send(creating_titled("Spring Cup 2"))
    expect admin.send(retitling(second, "Spring Cup")) fails e
      and e.message == "There's already a tournament called Spring Cup."
    expect titles() == ["Spring Cup 2", "Spring Cup"]
  })
}

test "a tournament may change its title's case, and a title that's given up is free" {
  play(() => {
    (id, admin) = (save_empty_cup(2, 2), signed_in("admin"))
    expect admin.send(retitling(id, "SPRING CUP")).title == "SPRING CUP"
    _ = admin.send(retitling(id, "Shield"))
    _ = admin.send(creating_titled("Spring Cup"))
    admin.send(Server.organizing.delete(Seen.of(coverage_of(id).lineup)))
    _ = admin.send(creating_titled("Shield"))
    expect titles() == ["Shield", "Spring Cup"]
  })
}

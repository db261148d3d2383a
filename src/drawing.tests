import calls { Edit }
import server/scenarios { anonymous, kill, start, wait }
import ./entries
import ./helpers/cups { autumn_cup, north }
import ./helpers/scenes {
  coverage_of, draw_balls, edit_team, editing_details, enter_team, giving_byes, obstacles_to,
  press_for, save_cup, save_cup_of,
}
import ./helpers/users { invited, joined, signed_in }
import ./main { play }
import ./organizing

with scenarios

fn drawn_count() -> Int { anonymous().send(Server.following.list())[0].drawn_count }

test "only an official draws, one ball at a time, until there are none" {
  play(() => {
    (id, admin) = (save_cup_of(["ns", "es"]), signed_in("admin"))
    expect anonymous().send(press_for(id, 1)) fails e and e.kind is :signed_out
    expect joined("ann").send(press_for(id, 1)) fails e and e.kind is :forbidden
    expect admin.send(press_for(id, 2)) fails e and e.message == "Ball 1 comes next."
    for number in 1..=4 {
      admin.send(press_for(id, number))
      expect admin.send(press_for(id, number)) fails e and e.message.contains("got there first")
      expect drawn_count() == number
    }

    expect admin.send(press_for(id, 5)) fails e and e.message == "Every team has been drawn."
  })
}

test "a press for any ball that's out draws nothing, however late it comes" {
  play(() => {
    (id, admin, (olga, _)) =
      (save_cup_of(["ns", "es"]), signed_in("admin"), invited("olga", :official))
    draw_balls(admin, id, through: 3)
    before = coverage_of(id)
    wait(1m)
    for official in [admin, olga] {
      for number in [Int.min_value(), 0, 1, 2, 3] {
        expect official.send(press_for(id, number)) fails e
          and e.message.contains("got there first")
      }
    }

    expect coverage_of(id) == before
  })
}

test "any team in the first pot can come out first" {
  play(() => {
    var firsts = Set<Int>()
    for _ in 0..60 {
      id = save_cup_of(["nse", "sew"])
      signed_in("admin").send(press_for(id, 1))
      _ = firsts.add(coverage_of(id).balls[0].team)
      if firsts.size == 3 { break }
    }

    expect [0, 1, 2].all(team => firsts.has(team))
  })
}

test "an impossible draw doesn't start, and neither does one that has changed unseen" {
  play(() => {
    (id, admin) = (save_cup_of(["nn", "ns"]), signed_in("admin"))
    early_press = press_for(id, 1)
    expect admin.send(early_press) fails e
      and e.message.starts_with("The draw can't start. North has 3 teams")

    _ = admin.send(editing_details(coverage_of(id).lineup, it => { it.regions[0].limit = 2 }))
    expect admin.send(early_press) fails e and e.message.contains("have just changed")
    expect drawn_count() == 0
    admin.send(press_for(id, 1))
  })
}

test "everything freezes at the first ball" {
  play(() => {
    (id, admin) = (save_cup_of(["ns", "es"]), signed_in("admin"))
    admin.send(press_for(id, 1))
    lineup = copy coverage_of(id).lineup
    (team, details) = (lineup.teams[0], lineup.details)
    replies = [
      admin.post_call(Server.entries.enter(id, team.entry)),
      admin.post_call(Server.entries.update(id, team.id, Edit.of(team.entry, team.entry))),
      admin.post_call(Server.entries.withdraw(id, Seen.of(team))),
      admin.post_call(Server.organizing.set_pot(id, Seen.of(team), 1)),
      admin.post_call(Server.organizing.update(id, Edit.of(details, details))),
      admin.post_call(Server.organizing.delete(Seen.of(lineup))),
    ]
    expect replies.all(reply => reply.contains("The first ball has been drawn"))
    expect coverage_of(id).lineup == lineup
  })
}

test "it's still one team if the second official's screen moves on just before they press" {
  play(() => {
    (id, (olga, _)) = (save_cup_of(["ns", "es"]), invited("olga", :official))
    signed_in("admin").send(press_for(id, 1))
    wait(2s)
    expect olga.send(press_for(id, 2)) fails e and e.message.contains("got there first")
    wait(1s)
    olga.send(press_for(id, 2))
    expect drawn_count() == 2
  })
}

test "a press draws one team, even if the server crashes or its disk fails" {
  play(() => {
    pressing = press_for(save_cup_of(["ns", "es"]), 1)
    same_call = signed_in("admin").with_header("idempotency-key", "first-ball")
    _ = simulate(() => same_call.post_call(pressing))
    same_call.send(pressing)
    expect drawn_count() == 1
  })
}

test "a draw goes on from where it was after a restart" {
  play(() => {
    (id, admin) = (save_cup_of(["ns", "es"]), signed_in("admin"))
    draw_balls(admin, id, through: 3)
    before = coverage_of(id)
    kill()
    start([])
    expect coverage_of(id) == before
    admin.send(press_for(id, 4))
  })
}

test "a draw with a bye ends with its last team" {
  play(() => {
    (id, admin) = (save_cup(autumn_cup("A")), signed_in("admin"))
    draw_balls(admin, id, through: 5)
    expect admin.send(press_for(id, 6)) fails e and e.message == "Every team has been drawn."
    expect coverage_of(id).balls is [_, _, _, _, elgin]
      and (elgin.team, elgin.group) == (4, 1)
      and elgin.skipped.map(skip => skip.reason) == ["Group A has a bye in Pot 3."]
  })
}

test "a draw with a bye doesn't start while a region has too many teams" {
  play(() => {
    (id, admin) = (save_cup(autumn_cup("A")), signed_in("admin"))
    edit_team(admin, id, 2, crewe => { crewe.region_id = north })
    expect admin.send(press_for(id, 1)) fails e
      and e.message.starts_with("The draw can't start. North has 3 teams, but 2 groups can hold")
  })
}

test "a bye makes up for a late withdrawal" {
  play(() => {
    (id, admin) = (save_cup_of(["nsew", "nsew", "nsew", "nsew"]), signed_in("admin"))
    expect admin.send(giving_byes(id, "B")) fails e
      and e.message == "That makes 15 places, but 16 teams have entered."
    admin.send(Server.entries.withdraw(id, Seen.of(coverage_of(id).lineup.teams[5])))
    expect obstacles_to(id)
      == ["1 more team has to enter, to fill all 16 places. A bye could fill its place instead."]

    _ = admin.send(giving_byes(id, "B"))
    expect enter_team(joined("ann"), id, "Late", north) fails e
      and e.message == "All 15 places have been taken."
    crowded = "Pot 4 has 4 teams and takes only 3, since 1 group has a bye."
    expect obstacles_to(id) == [crowded]
    expect admin.send(press_for(id, 1)) fails e and e.message == "The draw can't start. {crowded}"

    admin.send(
      Server.organizing.set_pot(id, Seen.of(coverage_of(id).lineup.teams[each(11..15)]), 1)
    )
    expect obstacles_to(id).is_empty()
    draw_balls(admin, id, through: 15)
    shown = coverage_of(id)
    for group in 0..4 {
      members = shown.balls.filter(ball => ball.group == group)
      pots = members.map(ball => shown.lineup.teams[ball.team].pot else -1)
      expect pots == [0, 1, 2, 3][..if group == 1 { 3 } else { 4 }]
    }
  })
}

test "a bye that has moved unseen stops the first ball, and then it freezes and outlasts a restart" {
  play(() => {
    (id, admin, (olga, _)) =
      (save_cup(autumn_cup("A")), signed_in("admin"), invited("olga", :official))
    early_press = press_for(id, 1)
    _ = olga.send(giving_byes(id, "B"))
    expect admin.send(early_press) fails e and e.message.contains("have just changed")
    admin.send(press_for(id, 1))
    for groups in ["A", ""] {
      expect olga.send(giving_byes(id, groups)) fails e and e.message.contains("are frozen")
    }

    kill()
    start([])
    expect coverage_of(id).lineup.details.byes == [1]
    draw_balls(admin, id, from: 2, through: 5)
    expect coverage_of(id).balls is [_, _, _, _, elgin] and elgin.group == 0
  })
}

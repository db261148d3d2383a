// Calls that race one another. A scene is long, so `simulate` alone tries only a dozen orders of
// it. These tests also generate when each call starts, and every such input runs in an order of its
// own.
import calls { Edit, Seen }
import sim
import tasks
import server/scenarios { Reply, TestClient, set_disk_fault, wait }
import ../share/choices { Entry }
import ./entries
import ./following { Lineup }
import ./helpers/cups { autumn_cup, north, south, west }
import ./helpers/scenes {
  coverage_of, creating_titled, editing_details, enter_team, giving_byes, press_for, retitling,
  save_cup, save_cup_of, save_empty_cup, titles,
}
import ./helpers/users { invited, joined, signed_in }
import ./main { play }
import ./organizing

with scenarios

type Milliseconds = Int where 0 <= it <= 20

// On a slow disk, one call arrives while another is being saved.
data Timing { starts: [Milliseconds; 3], sync: Milliseconds }

fn race(count: Size, timing: Timing, call: concurrent fn(Int) -> Reply) -> List<Reply> {
  set_disk_fault(:slow(Duration.from_ms(timing.sync)))
  simulate(only: [], () => tasks.map_index(count, i => {
    if timing.starts[i] > 0 { wait(Duration.from_ms(timing.starts[i])) }
    call(i)
  }))
}

fn is_accepted(reply: Reply) -> Bool { reply.status() == 200 }

test "two officials who press together draw one team" (timing: Timing) {
  play(() => {
    id = save_cup_of(["ns", "es"])
    officials = [signed_in("admin"), invited("olga", :official).0]
    pressing = press_for(id, 1)
    replies = race(2, timing, i => officials[i].post_call(pressing))
    expect replies.count(is_accepted) == 1
    expect replies.count(reply => reply.contains("got there first")) == 1
    expect coverage_of(id).balls.size == 1
  })
}

test "three officials draw one team, though one asks for the ball after" (timing: Timing) {
  sim.set_max_delay(20ms)  // Presses that are three seconds apart aren't together.
  play(() => {
    id = save_cup_of(["ns", "es"])
    officials = [signed_in("admin"), invited("olga", :official).0, invited("omar", :official).0]
    officials[0].send(press_for(id, 1))
    first = copy coverage_of(id).balls[0]
    wait(3s)

    presses = [2, 2, 3].map(number => press_for(id, number))
    replies = race(3, timing, i => officials[i].post_call(presses[i]))
    expect replies[..2].count(is_accepted) == 1
    expect replies[..2].count(reply => reply.contains("got there first")) == 1
    expect replies[2].contains("got there first") or replies[2].contains("Ball 2 comes next.")
    expect coverage_of(id).balls is [kept, _] and kept == first
  })
}

// After some of these the draw is still possible, so only the change itself can stop the ball.
type Change =
  | raise_limit
  | lower_limit
  | move_pot
  | move_region
  | rename_region
  | remove_region
  | add_pot
  | withdraw

// The draw needs North's limit to be 2.
fn cup_to_change(admin: TestClient) -> Lineup {
  id = save_cup_of(["nn", "ns"])
  _ = admin.send(editing_details(coverage_of(id).lineup, it => { it.regions[0].limit = 2 }))
  copy coverage_of(id).lineup
}

fn make_change(official: TestClient, seen: Lineup, change: Change) -> Reply {
  team = seen.teams[0]
  match change {
    :raise_limit => official.post_call(editing_details(seen, it => { it.regions[1].limit = 2 }))
    :lower_limit => official.post_call(editing_details(seen, it => { it.regions[0].limit = 1 }))
    :rename_region =>
      official.post_call(editing_details(seen, it => { it.regions[0].name = "Highlands" }))
    :remove_region => official.post_call(editing_details(seen, it => it.regions.truncate(3)))
    :add_pot => official.post_call(editing_details(seen, it => { it.pot_count = 3 }))
    :move_pot => official.post_call(Server.organizing.set_pot(seen.id, Seen.of(team), 1))
    :withdraw => official.post_call(Server.entries.withdraw(seen.id, Seen.of(team)))
    :move_region => {
      moving = Edit.of(team.entry, Entry { ..team.entry, region_id: west })
      official.post_call(Server.entries.update(seen.id, team.id, moving))
    }
  }
}

test "of the first ball and a change that race, exactly one succeeds" (timing: Timing) {
  set_time_limit(5m)
  change = Change.all[each(0..Change.all.size)]
  play(() => {
    admin = signed_in("admin")
    seen = cup_to_change(admin)
    pressing = press_for(seen.id, 1)
    replies = race(2, timing, i => if i == 0 {
      admin.post_call(pressing)
    } else {
      make_change(admin, seen, change)
    })

    shown = coverage_of(seen.id)
    if is_accepted(replies[0]) {
      expect replies[1].contains("The first ball has been drawn")
      expect shown.balls.size == 1 and shown.lineup == seen
    } else {
      expect is_accepted(replies[1]) and replies[0].contains("have just changed")
      expect shown.balls.is_empty() and shown.lineup != seen
      expect shown.lineup.teams.size == if change is :withdraw { 3 } else { 4 }
    }
  })
}

test "of the first ball and a bye's move that race, exactly one succeeds" (timing: Timing) {
  play(() => {
    (id, admin) = (save_cup(autumn_cup("A")), signed_in("admin"))
    (pressing, moving) = (press_for(id, 1), giving_byes(id, "B"))
    replies =
      race(2, timing, i => if i == 0 { admin.post_call(pressing) } else { admin.post_call(moving) })
    shown = coverage_of(id)
    if is_accepted(replies[0]) {
      expect replies[1].contains("The first ball has been drawn")
      expect shown.balls.size == 1 and shown.lineup.details.byes == [0]
    } else {
      expect is_accepted(replies[1]) and replies[0].contains("have just changed")
      expect shown.balls.is_empty() and shown.lineup.details.byes == [1]
    }
  })
}

test "of three secretaries who race for the last place, one gets it" (timing: Timing) {
  play(() => {
    id = save_empty_cup(2, 2)
    secretaries = ["ann", "bo", "cy"].map(name => joined(name))
    for i, secretary in secretaries { _ = enter_team(secretary, id, "Early {i}", north) }
    replies = race(3, timing, i => {
      secretaries[i].post_call(Server.entries.enter(id, Entry {
        name: "Late {i}",
        region_id: south,
      }))
    })

    expect replies.count(reply => reply.contains("All 4 places have been taken.")) == 2
    expect coverage_of(id).lineup.teams.size == 4
  })
}

test "of a bye and a team that race for the last place, exactly one gets it" (timing: Timing) {
  set_time_limit(5m)
  play(() => {
    (id, admin, ann) = (save_empty_cup(4, 4), signed_in("admin"), joined("ann"))
    for number in 1..=15 { _ = enter_team(admin, id, "Team {number}", west) }
    giving = giving_byes(id, "B")
    entering = Server.entries.enter(id, Entry { name: "Late", region_id: west })
    replies =
      race(2, timing, i => if i == 0 { admin.post_call(giving) } else { ann.post_call(entering) })
    lineup = copy coverage_of(id).lineup
    if is_accepted(replies[0]) {
      expect replies[1].contains("All 15 places have been taken.")
      expect lineup.teams.size == 15 and lineup.details.byes == [1]
    } else {
      expect is_accepted(replies[1]) and replies[0].contains("15 places, but 16 teams have entered")
      expect lineup.teams.size == 16 and lineup.details.byes.is_empty()
    }
  })
}

test "of the first ball and a deletion that race, exactly one succeeds" (timing: Timing) {
  play(() => {
    (id, admin) = (save_cup_of(["ns", "es"]), signed_in("admin"))
    racing = [press_for(id, 1), Server.organizing.delete(Seen.of(coverage_of(id).lineup))]
    replies = race(2, timing, i => admin.post_call(racing[i]))
    if is_accepted(replies[0]) {
      expect replies[1].contains("The first ball has been drawn")
        and coverage_of(id).balls.size == 1
    } else {
      expect is_accepted(replies[1]) and replies[0].contains("has been deleted")
      expect coverage_of(id) fails e and e.kind is :not_found
    }
  })
}

test "of two officials who create a deleted tournament's title together, one gets it" (
  timing: Timing,
) {
  play(() => {
    (id, officials) = (save_empty_cup(2, 2), [signed_in("admin"), invited("olga", :official).0])
    _ = officials[0].send(retitling(id, "SPRING CUP"))
    officials[0].send(Server.organizing.delete(Seen.of(coverage_of(id).lineup)))
    replies = race(2, timing, i => officials[i].post_call(creating_titled("Spring Cup")))
    expect replies.count(is_accepted) == 1
    expect replies.count(reply => reply.contains("already a tournament called Spring Cup")) == 1
    expect titles() == ["Spring Cup"]
  })
}

test "of two retitlings and a new tournament that race for a title, one gets it" (timing: Timing) {
  play(() => {
    admin = signed_in("admin")
    retitlings = [
      retitling(save_empty_cup(2, 2), "Shield"),
      retitling(save_empty_cup(2, 2), "SHIELD"),
    ]
    replies = race(3, timing, i => if i < 2 {
      admin.post_call(retitlings[i])
    } else {
      admin.post_call(creating_titled("shield"))
    })

    expect replies.count(is_accepted) == 1
    expect replies.count(reply => reply.contains("already a tournament called")) == 2
    expect titles().count(title => title.lower_ascii() == "shield") == 1
  })
}

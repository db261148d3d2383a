// The Draw tab, as officials and visitors see it.
import calls { Seen }
import test_server { NetworkMode }
import test_tabs { BrowserTab, css, open_tab }
import server/scenarios { becomes_true, wait }
import ./helpers/cups { autumn_cup, north }
import ./helpers/scenes {
  coverage_of, draw_balls, drawn_names, enter_team, press_for, save_cup, save_cup_of,
  save_empty_cup,
}
import ./helpers/users { invited, joined, signed_in }
import ./main { play }
import ./organizing

with scenarios, test_tabs

fn slots(tab: BrowserTab, group: Str) -> List<Text> {
  tab.texts(css("[aria-label='Group {group}'] :is(.name, li.muted, .bye)"))
}

// The balls are random, so this draws tournaments until one begins in the order that's wanted.
fn cup_that_began_n1_s2_e3() -> Text {
  admin = signed_in("admin")
  loop {
    id = save_cup_of(["ns", "es"])
    draw_balls(admin, id, through: 3)
    if drawn_names(id) == ["N1", "S2", "E3"] { return id }
  }
}

test "a visitor reads why a group was skipped, and sees the next ball arrive" {
  play(() => {
    id = cup_that_began_n1_s2_e3()
    tab = open_tab("/tournaments/{id}")
    expect tab.is_visible("Ball 3 of 4") and not tab.is_visible("Draw ball 4")
    expect tab.texts(css(".words > *")) == ["E3", "East · Pot 2"]
    expect tab.texts(css(".route p")) == [
      "Group A has room, but that would leave no group for S4 (South, Pot 2).",
      "Goes to Group B",
    ]
    expect slots(tab, "A") == ["N1", "Pot 2"] and slots(tab, "B") == ["S2", "E3"]
    expect tab.texts(css(".group .region")) == ["North", "South", "East"]
    expect tab.texts(css(".latest .name")) == ["E3"] and tab.count(css(".own")) == 0

    official = signed_in("admin").open_tab("/tournaments/{id}")
    official.click("Replay ball 2")
    expect official.is_disabled("Draw ball 4") and official.count(css(".route .look-ahead")) == 0
    official.click("Stop replay")
    expect official.count(css(".route .look-ahead")) == 1
    wait(3s)
    official.click("Draw ball 4")
    expect becomes_true(2s, () => tab.is_visible("The draw is complete"))
    expect slots(tab, "A") == ["N1", "S4"]
    expect not official.is_visible("Draw ball 5") and official.count(css(".own")) == 0
    wait(1s)
    tab.click("Replay the draw")
    expect tab.is_visible("Replay: ball 1 of 4")
  })
}

test "a visitor reads every ball, and replays them" {
  play(() => {
    id = cup_that_began_n1_s2_e3()
    tab = open_tab("/tournaments/{id}?ball=99")
    expect tab.texts(css(".logged :is(h3, p)")) == [
      "E3 → Group B",
      "Group A has room, but that would leave no group for S4 (South, Pot 2).",
      "S2 → Group B",
      "Group A already has N1 from Pot 1.",
      "N1 → Group A",
      "No group was skipped.",
    ]
    expect tab.count(css(".logged .look-ahead")) == 1
      and tab.has_text(css(".logged .look-ahead"), "has room")
    expect tab.texts(css(".bowl :is(h3, p, .name)")) == ["Pot 1", "Empty", "Pot 2", "S4"]
    expect tab.texts(css(".limit"))
      == ["1 team", "2 teams", "1 team", "0 teams"].map(it => "{it}, at most 1 in a group")

    tab.click("Replay ball 1")
    expect tab.is_visible("Replay: ball 1 of 4") and tab.is_disabled("Previous ball")
    expect slots(tab, "B") == ["Pot 1", "Pot 2"]
    tab.click("Next ball")
    expect slots(tab, "B") == ["S2", "Pot 2"] and tab.texts(css(".bowl .name")) == ["E3", "S4"]
    tab.click("Stop replay")
    expect tab.is_visible("Ball 3 of 4")
  })
}

test "the page puts each team in its ball's group, however many groups and pots there are" {
  pots: List<Str> = if each(true, false) { ["nse", "sew"] } else { ["ns", "ew", "ne"] }
  play(() => {
    (id, admin) = (save_cup_of(pots), signed_in("admin"))
    draw_balls(admin, id, through: 6)
    (tab, balls, names) =
      (open_tab("/tournaments/{id}"), copy coverage_of(id).balls, drawn_names(id))
    expect tab.count(css(".group")) == pots[0].size
    for group, letter in ["A", "B", "C"] {
      expect slots(tab, letter)
        == balls.filter(ball => ball.group == group).map(ball => names[ball.number - 1])
    }
  })
}

test "a visitor sees a bye in its group before the draw, during it and in the replay" {
  play(() => {
    (id, admin, bye) = (save_cup(autumn_cup("A")), signed_in("admin"), "Bye: no team from Pot 3")
    tab = open_tab("/")
    expect tab.texts(css("li small")) == ["2 groups of 2 or 3 · 5 of 5 teams entered"]
    tab.visit("/tournaments/{id}?tab=teams")
    expect tab.texts(css("hgroup p")) == ["2 groups of 2 or 3"]
    expect tab.is_visible("5 of 5 places taken")
    tab.click("Draw")
    expect tab.is_visible("Ready for the first ball")
    expect slots(tab, "A") == ["Pot 1", "Pot 2", bye]
    expect slots(tab, "B") == ["Pot 1", "Pot 2", "Pot 3"]

    draw_balls(admin, id, through: 2)
    expect becomes_true(2s, () => tab.is_visible("Ball 2 of 5"))
    expect slots(tab, "A") == ["Ayr", "Pot 2", bye]

    draw_balls(admin, id, from: 3, through: 5)
    expect becomes_true(2s, () => tab.is_visible("The draw is complete"))
    expect tab.texts(css(".route p")) == ["Group A has a bye in Pot 3.", "Goes to Group B"]
    expect slots(tab, "A") == ["Ayr", drawn_names(id)[2], bye]
    expect slots(tab, "B") == ["Bath", drawn_names(id)[3], "Elgin"]
    expect not admin.open_tab("/tournaments/{id}").is_visible("Draw ball 6")

    tab.click("Replay the draw")
    expect tab.is_visible("Replay: ball 1 of 5") and slots(tab, "A")[1..] == ["Pot 2", bye]
  })
}

test "a team called Bye is shown as a team" {
  play(() => {
    var cup = autumn_cup("A")
    cup.teams[4].entry.name = "Bye"
    (id, admin) = (save_cup(cup), signed_in("admin"))
    draw_balls(admin, id, through: 5)
    tab = open_tab("/tournaments/{id}")
    expect tab.texts(css(".group li:last-child .team > *")) == ["Bye", "North"]
    expect tab.texts(css(".bye")) == ["Bye: no team from Pot 3"]
  })
}

test "before the draw, a secretary sees the places left and a star on their team" {
  play(() => {
    (id, ann, admin) = (save_empty_cup(3, 2), joined("ann"), signed_in("admin"))
    for team in [enter_team(admin, id, "Ayr", north), enter_team(ann, id, "Bath", north)] {
      admin.send(Server.organizing.set_pot(id, Seen.of(team), 1))
    }

    tab = ann.open_tab("/tournaments/{id}")
    expect tab.is_visible("4 places left") and tab.texts(css(".own .name")) == ["Bath"]
    tab.click("Enter a team")
    expect tab.is_visible("Team name")
  })
}

test "there's no button for a secretary, or for a draw that's impossible" {
  play(() => {
    secretary = joined("ann").open_tab("/tournaments/{save_cup_of(["ns", "es"])}")
    expect secretary.is_visible("Ready for the first ball")
      and not secretary.is_visible("Draw ball 1")
    official = signed_in("admin").open_tab("/tournaments/{save_cup_of(["nn", "ns"])}")
    expect official.has_text(css(".checklist"), "North has 3 teams")
      and not official.is_visible("Draw ball 1")
  })
}

test "two officials who both confirm the start draw one ball" {
  play(() => {
    id = save_cup_of(["ns", "es"])
    tabs =
      [signed_in("admin"), invited("olga", :official).0].map(it => it.open_tab("/tournaments/{id}"))
    for tab in tabs { tab.click("Draw ball 1") }
    expect drawn_names(id).is_empty()
    tabs[0].click("Freeze and draw")
    wait(10s)
    tabs[1].click("Freeze and draw")
    [name] = drawn_names(id) else panic("there should be one ball")
    expect tabs[1].has_text(css("body"), "yours drew nothing. {name} went to Group A.")
  })
}

test "a press draws one ball, whatever the network or the finger does" {
  play(() => {
    (id, admin) = (save_cup_of(["ns", "es"]), signed_in("admin"))
    admin.send(press_for(id, 1))
    tab = admin.open_tab("/tournaments/{id}")
    wait(3s)
    tab.set_network(each(:ok, :lost_request(1), :lost_reply(1), :repeat(5s)))
    tab.double_click(css("button.gold"))
    wait(45s)
    expect drawn_names(id).size == 2 and tab.is_visible("Draw ball 3")
  })
}

test "a press that's made together with another draws nothing, even if it arrives late" {
  play(() => {
    (id, admin) = (save_cup_of(["ns", "es"]), signed_in("admin"))
    tab = invited("olga", :official).0.open_tab("/tournaments/{id}")
    admin.send(press_for(id, 1))
    expect becomes_true(1s, () => tab.is_visible("Draw ball 2"))
    tab.set_network(each(:late_request(4s), :repeat(5s)), optional: true)
    tab.click("Draw ball 2")
    wait(45s)
    expect drawn_names(id).size == 1
    expect tab.has_text(css("body"), "yours drew nothing")
  })
}

type GapMs = Int where 0 <= it < 3000

const networks: List<NetworkMode> = [
  :ok,
  :lost_request(3),
  :lost_reply(3),
  :late_request(4s),
  :late_reply(4s),
  :repeat(5s),
]

type Network = Int where 0 <= it < networks.size

fn wait_until(time: Moment) { wait(max(0s, time - Clock.now())) }

test "clicks on two screens within three seconds draw one team, however they got there" (
  gap_ms: GapMs,
  arrival: Arrival,
  arrival_ms: GapMs,
  first_network: Network,
  second_network: Network,
  is_one_account: Bool,
  did_second_start: Bool,
) {
  set_time_limit(5m)
  play(() => {
    id = save_cup_of(["ns", "es"])
    officials = [
      signed_in("admin"),
      if is_one_account {
        signed_in("admin", device: "laptop")
      } else {
        invited("olga", :official).0
      },
    ]
    tabs = officials.map(official => official.open_tab("/tournaments/{id}"))
    starter = tabs[if did_second_start { 1 } else { 0 }]
    starter.click("Draw ball 1")
    starter.click("Freeze and draw")
    wait(10s)
    step_away(tabs[1], arrival)

    tabs[0].set_network(networks[first_network], optional: true)
    first_at = Clock.now()
    tabs[0].click(css("button.gold"))
    wait_until(first_at + Duration.from_ms(min(arrival_ms, gap_ms)))
    arrive(tabs[1], arrival)
    tabs[1].set_network(networks[second_network], optional: true)
    wait_until(first_at + Duration.from_ms(gap_ms))
    tabs[1].click(css("button.gold"))
    wait(45s)
    expect drawn_names(id).size == 2
  })
}

test "an official goes on three seconds after another's ball, and needn't wait after their own" {
  play(() => {
    id = save_cup_of(["ns", "es"])
    tab = invited("olga", :official).0.open_tab("/tournaments/{id}")
    signed_in("admin").send(press_for(id, 1))
    expect becomes_true(1s, () => tab.is_visible("Draw ball 2"))
    wait(3s)
    tab.click("Draw ball 2")
    wait(1s)
    tab.click("Draw ball 3")
    expect drawn_names(id).size == 3
  })
}

// How a screen comes back to the Draw tab, unless it has stayed there.
type Arrival = watching | from_teams_tab | by_reload | from_list

fn step_away(tab: BrowserTab, arrival: Arrival) {
  if arrival is :from_teams_tab { tab.click("Teams") }
  if arrival is :from_list { tab.click("Group Draw") }
}

fn arrive(tab: BrowserTab, arrival: Arrival) {
  match arrival {
    :watching => {}
    :from_teams_tab => tab.click("Draw")
    :by_reload => tab.reload()
    :from_list => tab.click("Spring Cup")
  }
}

test "a click from a screen that has just opened the draw doesn't draw a second team" {
  (name, network): (Str, NetworkMode) = each(("pat", :late_request(2s)), ("olga", :ok))
  arrival: Arrival = each(:from_teams_tab, :by_reload, :from_list)
  play(() => {
    (id, olga, _) =
      (save_cup_of(["ns", "es"]), invited("olga", :official).0, invited("pat", :official))
    olga.send(press_for(id, 1))
    (first, second) =
      (olga.open_tab("/tournaments/{id}"), signed_in(name).open_tab("/tournaments/{id}"))
    step_away(second, arrival)
    wait(10s)

    first.click("Draw ball 2")
    wait(1s)
    arrive(second, arrival)
    second.set_network(network, optional: true)
    second.click("Draw ball 3")
    wait(30s)
    expect drawn_names(id).size == 2

    second.set_network(:ok)
    second.click("Draw ball 3")
    wait(1s)
    second.click("Draw ball 4")
    expect drawn_names(id).size == 4
  })
}

test "a screen that opens a begun draw says why it waits, and waits only three seconds" {
  play(() => {
    (id, admin) = (save_cup_of(["ns", "es"]), signed_in("admin"))
    admin.send(press_for(id, 1))
    wait(1m)
    tab = admin.open_tab("/tournaments/{id}")
    wait(2s)
    tab.click("Draw ball 2")
    expect tab.screen()
      .contains("This screen has just opened the draw, so your press drew nothing.")
    expect not tab.screen().contains("Another press") and drawn_names(id).size == 1
    wait(1s)
    tab.click("Draw ball 2")
    expect drawn_names(id).size == 2 and not tab.screen().contains("drew nothing")
  })
}

test "nobody waits after their own screen's ball, even if they've looked elsewhere since" {
  play(() => {
    id = save_cup_of(["ns", "es"])
    (tab, arrival) =
      (signed_in("admin").open_tab("/tournaments/{id}"), each(Arrival.from_teams_tab, :from_list))
    tab.click("Draw ball 1")
    tab.click("Freeze and draw")
    wait(1s)
    step_away(tab, arrival)
    arrive(tab, arrival)
    tab.click("Draw ball 2")
    expect drawn_names(id).size == 2
  })
}

test "a screen's own ball in one tournament doesn't spare it the wait in another" {
  play(() => {
    (first, second, admin) =
      (save_cup_of(["ns", "es"]), save_cup_of(["ns", "es"]), signed_in("admin"))
    tab = admin.open_tab("/tournaments/{second}")
    tab.click("Draw ball 1")
    tab.click("Freeze and draw")
    admin.send(press_for(first, 1))
    tab.click("Group Draw")
    tab.click("Spring Cup")
    tab.click("Draw ball 2")
    expect drawn_names(first).size == 1 and tab.screen().contains("your press drew nothing")
  })
}

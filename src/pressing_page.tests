// Pressing for a ball on the Draw tab, from one screen or from two.
import test_server { NetworkMode }
import test_tabs { css }
import server/scenarios { becomes_true, wait }
import ./helpers/cups { spring_cup }
import ./helpers/detours { Detour, come_back, step_away }
import ./helpers/scenes { drawn_names, press_for, save_cup, save_cup_of }
import ./helpers/users { invited, joined, signed_in }
import ./main { play }

with scenarios, test_tabs

test "there's no button for a secretary, or for a draw that's impossible" {
  play(() => {
    secretary = joined("ann").open_tab("/tournaments/{save_cup_of(["ns", "es"])}")
    expect secretary.is_visible("Ready for the first ball")
      and not secretary.is_visible("Draw ball 1")
    official = signed_in("admin").open_tab("/tournaments/{save_cup_of(["nn", "ns"])}")
    expect official.has_text(css(".checklist"), "North has 3 teams")
      and not official.is_visible("Draw ball 1")
  })
}

test "a start that's canceled draws nothing and freezes nothing, and the next needn't wait" {
  play(() => {
    id = save_cup(spring_cup())
    tab = signed_in("admin").open_tab("/tournaments/{id}")
    tab.click("Draw ball 1")
    tab.click("Cancel")
    expect drawn_names(id).is_empty()
    tab.click("Teams")
    expect tab.is_visible(
      "Every place is taken. Entries can still be changed until the first ball."
    )

    tab.click("Draw")
    tab.click("Draw ball 1")
    tab.click("Freeze and draw")
    expect drawn_names(id).size == 1
  })
}

test "a start that was canceled doesn't spare a screen the wait after another's first ball" {
  play(() => {
    id = save_cup(spring_cup())
    tab = invited("olga", :official).0.open_tab("/tournaments/{id}")
    tab.click("Draw ball 1")
    tab.click("Cancel")
    signed_in("olga", device: "laptop").send(press_for(id, 1))
    expect becomes_true(1s, () => tab.is_visible("Draw ball 2"))
    tab.click("Draw ball 2")
    expect drawn_names(id).size == 1 and tab.screen().contains("Another press got there first")
  })
}

test "a screen that comes back to a draw that has moved on says that it has just opened" {
  play(() => {
    (id, admin) = (save_cup(spring_cup()), signed_in("admin"))
    (tab, detour) = (admin.open_tab("/tournaments/{id}"), each(Detour.other_tab, :list_then_back))
    step_away(tab, detour)
    admin.send(press_for(id, 1))
    wait(1m)
    come_back(tab, detour)
    tab.click("Draw ball 2")
    expect drawn_names(id).size == 1
      and tab.screen().contains("This screen has just opened the draw")
  })
}

test "two officials who both confirm the start draw one ball" {
  play(() => {
    id = save_cup_of(["ns", "es"])
    tabs =
      [signed_in("admin"), invited("olga", :official).0].map(it => it.open_tab("/tournaments/{id}"))
    for tab in tabs { tab.click("Draw ball 1") }
    expect drawn_names(id).is_empty()
    tabs[0].click("Freeze and draw")
    wait(10s)
    tabs[1].click("Freeze and draw")
    [name] = drawn_names(id) else panic("there should be one ball")
    expect tabs[1].has_text(css("body"), "yours drew nothing. {name} went to Group A.")
  })
}

test "a press draws one ball, whatever the network or the finger does" {
  play(() => {
    (id, admin) = (save_cup_of(["ns", "es"]), signed_in("admin"))
    admin.send(press_for(id, 1))
    tab = admin.open_tab("/tournaments/{id}")
    wait(3s)
    tab.set_network(each(:ok, :lost_request(1), :lost_reply(1), :repeat(5s)))
    tab.double_click(css("button.gold"))
    wait(45s)
    expect drawn_names(id).size == 2 and tab.is_visible("Draw ball 3")
  })
}

test "a press that's made together with another draws nothing, even if it arrives late" {
  play(() => {
    (id, admin) = (save_cup_of(["ns", "es"]), signed_in("admin"))
    tab = invited("olga", :official).0.open_tab("/tournaments/{id}")
    admin.send(press_for(id, 1))
    expect becomes_true(1s, () => tab.is_visible("Draw ball 2"))
    tab.set_network(each(:late_request(4s), :repeat(5s)), optional: true)
    tab.click("Draw ball 2")
    wait(45s)
    expect drawn_names(id).size == 1
    expect tab.has_text(css("body"), "yours drew nothing")
  })
}

type GapMs = Int where 0 <= it < 3000

const networks: List<NetworkMode> = [
  :ok,
  :lost_request(3),
  :lost_reply(3),
  :late_request(4s),
  :late_reply(4s),
  :repeat(5s),
]

type Network = Int where 0 <= it < networks.size

fn wait_until(time: Moment) { wait(max(0s, time - Clock.now())) }

test "clicks on two screens within three seconds draw one team, however they got there" (
  gap_ms: GapMs,
  detour: Detour,
  return_ms: GapMs,
  first_network: Network,
  second_network: Network,
  is_one_account: Bool,
  did_second_start: Bool,
) {
  set_time_limit(5m)
  play(() => {
    id = save_cup_of(["ns", "es"])
    officials = [
      signed_in("admin"),
      if is_one_account {
        signed_in("admin", device: "laptop")
      } else {
        invited("olga", :official).0
      },
    ]
    tabs = officials.map(official => official.open_tab("/tournaments/{id}"))
    starter = tabs[if did_second_start { 1 } else { 0 }]
    starter.click("Draw ball 1")
    starter.click("Freeze and draw")
    wait(10s)
    step_away(tabs[1], detour)

    tabs[0].set_network(networks[first_network], optional: true)
    first_at = Clock.now()
    tabs[0].click(css("button.gold"))
    wait_until(first_at + Duration.from_ms(min(return_ms, gap_ms)))
    come_back(tabs[1], detour)
    tabs[1].set_network(networks[second_network], optional: true)
    wait_until(first_at + Duration.from_ms(gap_ms))
    tabs[1].click(css("button.gold"))
    wait(45s)
    expect drawn_names(id).size == 2
  })
}

test "an official goes on three seconds after another's ball, and needn't wait after their own" {
  play(() => {
    id = save_cup_of(["ns", "es"])
    tab = invited("olga", :official).0.open_tab("/tournaments/{id}")
    signed_in("admin").send(press_for(id, 1))
    expect becomes_true(1s, () => tab.is_visible("Draw ball 2"))
    wait(3s)
    tab.click("Draw ball 2")
    wait(1s)
    tab.click("Draw ball 3")
    expect drawn_names(id).size == 3
  })
}

test "a click from a screen that has just opened the draw doesn't draw a second team" {
  (name, network): (Str, NetworkMode) = each(("pat", :late_request(2s)), ("olga", :ok))
  detour: Detour = each(:other_tab, :reload, :list_then_link)
  play(() => {
    (id, olga, _) =
      (save_cup_of(["ns", "es"]), invited("olga", :official).0, invited("pat", :official))
    olga.send(press_for(id, 1))
    (first, second) =
      (olga.open_tab("/tournaments/{id}"), signed_in(name).open_tab("/tournaments/{id}"))
    step_away(second, detour)
    wait(10s)

    first.click("Draw ball 2")
    wait(1s)
    come_back(second, detour)
    second.set_network(network, optional: true)
    second.click("Draw ball 3")
    wait(30s)
    expect drawn_names(id).size == 2

    second.set_network(:ok)
    second.click("Draw ball 3")
    wait(1s)
    second.click("Draw ball 4")
    expect drawn_names(id).size == 4
  })
}

test "a screen that opens a begun draw says why it waits, and waits only three seconds" {
  play(() => {
    (id, admin) = (save_cup_of(["ns", "es"]), signed_in("admin"))
    admin.send(press_for(id, 1))
    wait(1m)
    tab = admin.open_tab("/tournaments/{id}")
    wait(2s)
    tab.click("Draw ball 2")
    expect tab.screen()
      .contains("This screen has just opened the draw, so your press drew nothing.")
    expect not tab.screen().contains("Another press") and drawn_names(id).size == 1
    wait(1s)
    tab.click("Draw ball 2")
    expect drawn_names(id).size == 2 and not tab.screen().contains("drew nothing")
  })
}

test "nobody waits after their own screen's ball, even if they've looked elsewhere since" {
  play(() => {
    id = save_cup_of(["ns", "es"])
    (tab, detour) =
      (signed_in("admin").open_tab("/tournaments/{id}"), each(Detour.other_tab, :list_then_link))
    tab.click("Draw ball 1")
    tab.click("Freeze and draw")
    wait(1s)
    step_away(tab, detour)
    come_back(tab, detour)
    tab.click("Draw ball 2")
    expect drawn_names(id).size == 2
  })
}

test "a screen's own ball in one tournament doesn't spare it the wait in another" {
  play(() => {
    (first, second, admin) =
      (save_cup_of(["ns", "es"]), save_cup_of(["ns", "es"]), signed_in("admin"))
    tab = admin.open_tab("/tournaments/{second}")
    tab.click("Draw ball 1")
    tab.click("Freeze and draw")
    admin.send(press_for(first, 1))
    tab.click("Group Draw")
    tab.click("Spring Cup")
    tab.click("Draw ball 2")
    expect drawn_names(first).size == 1 and tab.screen().contains("your press drew nothing")
  })
}

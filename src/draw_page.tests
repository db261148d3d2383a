// Watching a draw on the Draw tab. pressing_page.tests has the button.
import calls { Seen }
import test_tabs { BrowserTab, css, open_tab }
import server/scenarios { becomes_true, wait }
import ./helpers/cups { autumn_cup, north, spring_cup }
import ./helpers/scenes {
  coverage_of, draw_balls, drawn_names, enter_team, save_cup, save_cup_of, save_empty_cup,
}
import ./helpers/users { joined, signed_in }
import ./main { play }
import ./organizing

with scenarios, test_tabs

fn slots(tab: BrowserTab, group: Str) -> List<Text> {
  tab.texts(css("[aria-label='Group {group}'] :is(.name, li.muted, .bye)"))
}

// The balls are random, so this draws tournaments until one begins in the order that's wanted.
fn cup_that_began_n1_s2_e3() -> Text {
  admin = signed_in("admin")
  loop {
    id = save_cup_of(["ns", "es"])
    draw_balls(admin, id, through: 3)
    if drawn_names(id) == ["N1", "S2", "E3"] { return id }
  }
}

test "a visitor reads why a group was skipped, and sees the next ball arrive" {
  play(() => {
    id = cup_that_began_n1_s2_e3()
    tab = open_tab("/tournaments/{id}")
    expect tab.is_visible("Ball 3 of 4") and not tab.is_visible("Draw ball 4")
    expect tab.texts(css(".words > *")) == ["E3", "East · Pot 2"]
    expect tab.texts(css(".route p")) == [
      "Group A has room, but that would leave no group for S4 (South, Pot 2).",
      "Goes to Group B",
    ]
    expect slots(tab, "A") == ["N1", "Pot 2"] and slots(tab, "B") == ["S2", "E3"]
    expect tab.texts(css(".group .region")) == ["North", "South", "East"]
    expect tab.texts(css(".latest .name")) == ["E3"] and tab.count(css(".own")) == 0

    official = signed_in("admin").open_tab("/tournaments/{id}")
    official.click("Replay ball 2")
    expect official.is_disabled("Draw ball 4") and official.count(css(".route .look-ahead")) == 0
    official.click("Stop replay")
    expect official.count(css(".route .look-ahead")) == 1
    wait(3s)
    official.click("Draw ball 4")
    expect becomes_true(2s, () => tab.is_visible("The draw is complete"))
    expect slots(tab, "A") == ["N1", "S4"]
    expect not official.is_visible("Draw ball 5") and official.count(css(".own")) == 0
    wait(1s)
    tab.click("Replay the draw")
    expect tab.is_visible("Replay: ball 1 of 4")
  })
}

test "a visitor reads every ball, and replays them" {
  play(() => {
    id = cup_that_began_n1_s2_e3()
    tab = open_tab("/tournaments/{id}?ball=99")
    expect tab.texts(css(".logged :is(h3, p)")) == [
      "E3 → Group B",
      "Group A has room, but that would leave no group for S4 (South, Pot 2).",
      "S2 → Group B",
      "Group A already has N1 from Pot 1.",
      "N1 → Group A",
      "No group was skipped.",
    ]
    expect tab.count(css(".logged .look-ahead")) == 1
      and tab.has_text(css(".logged .look-ahead"), "has room")
    expect tab.texts(css(".bowl :is(h3, p, .name)")) == ["Pot 1", "Empty", "Pot 2", "S4"]
    expect tab.texts(css(".limit"))
      == ["1 team", "2 teams", "1 team", "0 teams"].map(it => "{it}, at most 1 in a group")

    tab.click("Replay ball 1")
    expect tab.is_visible("Replay: ball 1 of 4") and tab.is_disabled("Previous ball")
    expect slots(tab, "B") == ["Pot 1", "Pot 2"]
    tab.click("Next ball")
    expect slots(tab, "B") == ["S2", "Pot 2"] and tab.texts(css(".bowl .name")) == ["E3", "S4"]
    tab.click("Stop replay")
    expect tab.is_visible("Ball 3 of 4")
  })
}

test "the page puts each team in its ball's group, however many groups and pots there are" {
  pots: List<Str> = if each(true, false) { ["nse", "sew"] } else { ["ns", "ew", "ne"] }
  play(() => {
    (id, admin) = (save_cup_of(pots), signed_in("admin"))
    draw_balls(admin, id, through: 6)
    (tab, balls, names) =
      (open_tab("/tournaments/{id}"), copy coverage_of(id).balls, drawn_names(id))
    expect tab.count(css(".group")) == pots[0].size
    for group, letter in ["A", "B", "C"] {
      expect slots(tab, letter)
        == balls.filter(ball => ball.group == group).map(ball => names[ball.number - 1])
    }
  })
}

test "a visitor sees a bye in its group before the draw, during it and in the replay" {
  play(() => {
    (id, admin, bye) = (save_cup(autumn_cup("A")), signed_in("admin"), "Bye: no team from Pot 3")
    tab = open_tab("/")
    expect tab.texts(css("li small")) == ["2 groups of 2 or 3 · 5 of 5 teams entered"]
    tab.visit("/tournaments/{id}?tab=teams")
    expect tab.texts(css("hgroup p")) == ["2 groups of 2 or 3"]
    expect tab.is_visible("5 of 5 places taken")
    tab.click("Draw")
    expect tab.is_visible("Ready for the first ball")
    expect slots(tab, "A") == ["Pot 1", "Pot 2", bye]
    expect slots(tab, "B") == ["Pot 1", "Pot 2", "Pot 3"]

    draw_balls(admin, id, through: 2)
    expect becomes_true(2s, () => tab.is_visible("Ball 2 of 5"))
    expect slots(tab, "A") == ["Ayr", "Pot 2", bye]

    draw_balls(admin, id, from: 3, through: 5)
    expect becomes_true(2s, () => tab.is_visible("The draw is complete"))
    expect tab.texts(css(".route p")) == ["Group A has a bye in Pot 3.", "Goes to Group B"]
    expect slots(tab, "A") == ["Ayr", drawn_names(id)[2], bye]
    expect slots(tab, "B") == ["Bath", drawn_names(id)[3], "Elgin"]
    expect not admin.open_tab("/tournaments/{id}").is_visible("Draw ball 6")

    tab.click("Replay the draw")
    expect tab.is_visible("Replay: ball 1 of 5") and slots(tab, "A")[1..] == ["Pot 2", bye]
  })
}

test "a team called Bye is shown as a team" {
  play(() => {
    var cup = autumn_cup("A")
    cup.teams[4].entry.name = "Bye"
    (id, admin) = (save_cup(cup), signed_in("admin"))
    draw_balls(admin, id, through: 5)
    tab = open_tab("/tournaments/{id}")
    expect tab.texts(css(".group li:last-child .team > *")) == ["Bye", "North"]
    expect tab.texts(css(".bye")) == ["Bye: no team from Pot 3"]
  })
}

test "before the draw, a secretary sees the places left and a star on their team" {
  play(() => {
    (id, ann, admin) = (save_empty_cup(3, 2), joined("ann"), signed_in("admin"))
    for team in [enter_team(admin, id, "Ayr", north), enter_team(ann, id, "Bath", north)] {
      admin.send(Server.organizing.set_pot(id, Seen.of(team), 1))
    }

    tab = ann.open_tab("/tournaments/{id}")
    expect tab.is_visible("4 places left") and tab.texts(css(".own .name")) == ["Bath"]
    tab.click("Enter a team")
    expect tab.is_visible("Team name")
  })
}

test "a visitor sees a draw stop being ready, and then its tournament go" {
  play(() => {
    (id, admin) = (save_cup(spring_cup()), signed_in("admin"))
    tab = open_tab("/tournaments/{id}")
    expect tab.is_visible("Ready for the first ball")
    admin.send(Server.organizing.set_pot(id, Seen.of(coverage_of(id).lineup.teams[3]), none))
    expect becomes_true(2s, () => tab.is_visible("Not ready yet"))
    expect tab.is_visible("An official has to settle the points below.")
    expect tab.texts(css(".checklist p")) == ["1 team has no pot yet."]

    admin.send(Server.organizing.delete(Seen.of(coverage_of(id).lineup)))
    expect becomes_true(
      2s,
      () => tab.is_visible("That tournament doesn't exist, or has been deleted."),
    )
    tab.click("See all tournaments")
    expect tab.is_visible("No tournaments yet")
  })
}

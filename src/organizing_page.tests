// The tabs in which an official prepares a draw.
import test_tabs { BrowserTab, css, open_tab, role }
import server/scenarios { anonymous, becomes_true, wait }
import ./following
import ./helpers/cups { autumn_cup, cup_details, lettered, north, spring_cup }
import ./helpers/scenes {
  coverage_of, enter_team, giving_byes, press_for, save_cup, save_cup_of, save_empty_cup, titles,
}
import ./helpers/users { invited, joined, signed_in }
import ./main { play }

with scenarios, test_tabs

fn checklist(tab: BrowserTab) -> List<Text> { tab.texts(css(".checklist p")) }

test "an official fills the pots, and mends one that's too full" {
  play(() => {
    (id, admin) = (save_empty_cup(2, 2), signed_in("admin"))
    for i, name in ["Ayr", "Bath", "Cork", "Deal"] { _ = enter_team(admin, id, name, north + i) }
    tab = admin.open_tab("/tournaments/{id}?tab=pots")
    expect checklist(tab) == ["4 teams have no pot yet."]
    for choice in ["Ayr in Pot 1", "Bath in Pot 1", "Cork in Pot 1", "Deal in Pot 2"] {
      tab.click("Put {choice}")
      wait(1s)
    }

    expect tab.texts(css(".size")) == ["3 of 2", "1 of 2"]
    expect checklist(tab) == ["Pot 1 has 3 teams, but there are only 2 groups."]

    tab.click("Move Bath")
    tab.press("right")
    tab.press("enter")
    expect tab.texts(css(".pot .name")) == ["Ayr", "Cork", "Bath", "Deal"]
    expect checklist(tab) == ["A complete draw is possible with these pots and limits."]
  })
}

test "the last pot is counted without the groups that have a bye" {
  play(() => {
    id = save_cup_of(["nse", "se", "wn"], byes: "AC")
    tab = signed_in("admin").open_tab("/tournaments/{id}?tab=pots")
    expect tab.texts(css(".size")) == ["3 of 3", "2 of 3", "2 of 1"]
    expect tab.texts(css(".size.danger")) == ["2 of 1"]
    expect tab.screen().contains("Pot 3 takes only 1, one for each group without a bye.")
    expect checklist(tab) == ["Pot 3 has 2 teams and takes only 1, since 2 groups have byes."]

    tab.click("Move W6")
    tab.press("left")
    tab.press("enter")
    expect tab.texts(css(".size.success")) == ["3 of 3", "3 of 3", "1 of 1"]
    expect checklist(tab) == ["A complete draw is possible with these pots and limits."]
  })
}

test "an official creates a tournament, which a secretary isn't offered" {
  play(() => {
    expect not joined("ann").open_tab("/").is_visible("New tournament")
    tab = signed_in("admin").open_tab("/")
    tab.click("New tournament")
    tab.type("Tournament name", "Autumn  Shield")
    tab.type("Groups", "3")
    expect tab.is_visible("Each group takes one team from each pot, which makes 12 places.")
    tab.type("Region 1", "Coast")
    tab.click("Add a region")
    tab.type("Region 2", "Hills")
    tab.type("Limit for region 2", "2 teams")
    tab.click("Create and open entries")

    saved = copy anonymous().send(Server.following.list())[0].details
    expect saved.title == "Autumn Shield" and saved.group_count == 3 and saved.pot_count == 4
    expect saved.regions.map(region => "{region.name} {region.limit}") == ["Coast 1", "Hills 2"]
  })
}

test "an official creates a tournament with byes" {
  play(() => {
    tab = signed_in("admin").open_tab("/new")
    tab.type("Tournament name", "Shield")
    tab.type("Region 1", "Coast")
    tab.type("Groups", "5")
    for letter in ["E", "B", "C"] { tab.click("Bye in Group {letter}") }
    tab.click("Create and open entries")
    expect tab.is_visible("5 groups of 3 or 4 make 17 teams, and a draw takes at most 16.")

    tab.click("Bye in Group D")
    expect tab.is_visible(
      "Each group takes one team from each pot unless it has a bye there, which makes 16 places."
    )
    tab.click("Create and open entries")
    expect tab.is_visible("5 groups of 3 or 4") and tab.is_visible("0 of 16 places taken")
    tab.click("Draw")
    expect tab.texts(css(".group:has(.bye) h2")) == ["Group B", "Group C", "Group D", "Group E"]
  })
}

test "a bye goes with its group, and follows the last pot" {
  play(() => {
    id = save_empty_cup(4, 3, byes: "BD")
    tab = signed_in("admin").open_tab("/tournaments/{id}?tab=conditions")
    tab.type("Groups", "3")
    expect not tab.is_visible("Bye in Group D")
    tab.type("Groups", "4")
    expect tab.is_checked("Bye in Group B") and not tab.is_checked("Bye in Group D")
    tab.type(role(:field, "Pots"), "2")
    tab.click("Save")
    expect tab.is_visible("Byes need 3 pots or more, so that every team has an opponent.")

    tab.type(role(:field, "Pots"), "4")
    tab.click("Save")
    tab.click("Draw")
    expect tab.texts(css("[aria-label='Group B'] li"))
      == ["Pot 1", "Pot 2", "Pot 3", "Bye: no team from Pot 4"]
    expect tab.count(css(".bye")) == 1
  })
}

test "an official moves a bye while another is being asked to start the draw" {
  play(() => {
    id = save_cup(autumn_cup("A"))
    starter = invited("olga", :official).0.open_tab("/tournaments/{id}")
    starter.click("Draw ball 1")

    tab = signed_in("admin").open_tab("/tournaments/{id}?tab=conditions")
    for letter in ["A", "B"] { tab.click("Bye in Group {letter}") }
    tab.click("Save")
    wait(5s)
    expect checklist(tab) == ["A complete draw is possible with these pots and limits."]
    expect coverage_of(id).lineup.details.byes == lettered("B")

    starter.click("Freeze and draw")
    expect starter.screen().contains("this has changed since you opened it")
    expect coverage_of(id).balls.is_empty()
  })
}

test "a form that was open while another official gave a bye doesn't take it away" {
  play(() => {
    (id, admin) = (save_empty_cup(3, 3), signed_in("admin"))
    tab = admin.open_tab("/tournaments/{id}?tab=conditions")
    tab.type("Groups", "4")
    _ = admin.send(giving_byes(id, "C"))
    wait(5s)
    tab.click("Save")  // This one only shows the other's change.
    wait(1s)
    tab.click("Save")
    expect coverage_of(id).lineup.details == cup_details(4, 3, byes: "C")
  })
}

test "an official is told of an impossible limit, and raises it" {
  play(() => {
    tab = signed_in("admin").open_tab("/tournaments/{save_cup_of(["ss", "ns"])}?tab=conditions")
    expect checklist(tab)
      == ["South has 3 teams, but 2 groups can hold only 2 of them. Its limit would have to be 2."]
    tab.type("Limit for region 2", "2 teams")
    tab.click("Save")
    expect checklist(tab) == ["A complete draw is possible with these pots and limits."]
    tab.click("Draw")
    expect tab.texts(css(".limit"))[1] == "3 teams, at most 2 in a group"
  })
}

test "an official deletes a tournament, which a secretary isn't offered" {
  play(() => {
    id = save_empty_cup(2, 2)
    secretary = joined("ann").open_tab("/tournaments/{id}?tab=conditions")
    expect not secretary.is_visible("Conditions")
      and not secretary.is_visible("Delete this tournament")
    tab = signed_in("admin").open_tab("/tournaments/{id}?tab=conditions")
    tab.click("Delete this tournament")
    tab.click("Delete")
    expect tab.is_visible("No tournaments yet")
  })
}

test "a title that's taken is refused by name, and each form keeps what was typed" {
  play(() => {
    _ = save_empty_cup(2, 2)
    tab = signed_in("admin").open_tab("/new")
    tab.type("Tournament name", "Spring Cup")
    tab.type("Region 1", "Coast")
    tab.click("Create and open entries")
    expect tab.is_visible("There's already a tournament called Spring Cup.")
    expect tab.value("Tournament name") == "Spring Cup" and tab.value("Region 1") == "Coast"

    tab.type("Tournament name", "Shield")
    tab.click("Create and open entries")
    tab.click("Conditions")
    tab.type("Tournament name", "spring cup")
    tab.type("Region 1", "Hills")
    tab.click("Save")
    expect tab.is_visible("There's already a tournament called spring cup.")
    expect tab.value("Tournament name") == "spring cup" and tab.value("Region 1") == "Hills"
    expect titles() == ["Shield", "Spring Cup"]
  })
}

test "a new tournament whose reply is lost isn't told that its own title is taken" {
  play(() => {
    tab = signed_in("admin").open_tab("/new")
    tab.type("Tournament name", "Shield")
    tab.type("Region 1", "Coast")
    tab.set_network(each(:lost_reply(1), :repeat(5s)))
    tab.click("Create and open entries")
    wait(45s)
    expect tab.texts(css("h1")) == ["Shield"] and titles() == ["Shield"]
  })
}

test "retyping the regions in another order is refused, and moves no team" {
  play(() => {
    id = save_cup(spring_cup())
    (before, tab) =
      (coverage_of(id), signed_in("admin").open_tab("/tournaments/{id}?tab=conditions"))
    tab.type("Region 1", "South")
    tab.type("Region 2", "North")
    tab.click("Save")
    expect coverage_of(id) == before
    expect tab.is_visible(
      "North can't be renamed South, since that name was another region's and one of them has teams."
    )
  })
}

test "of two regions that are typed twice, the refusal names the first repeat as it was typed" {
  play(() => {
    id = save_cup(spring_cup())
    (before, tab) =
      (coverage_of(id), signed_in("admin").open_tab("/tournaments/{id}?tab=conditions"))
    tab.type("Region 3", "SOUTH")
    tab.type("Region 4", "NORTH")
    tab.click("Save")
    expect tab.is_visible("The region SOUTH is listed twice.")
    expect coverage_of(id) == before
  })
}

test "visitors read when and where the draw is held, which has at most 160 characters" {
  play(() => {
    (id, field) = (save_cup(spring_cup()), "When and where the draw is held (optional)")
    visitor = open_tab("/tournaments/{id}", browser: "visitor")
    tab = signed_in("admin").open_tab("/tournaments/{id}?tab=conditions")
    tab.type(field, "Town Hall, 7 pm")
    tab.click("Save")
    wait(2s)
    expect visitor.texts(css("hgroup p")) == ["2 groups of 2 · Town Hall, 7 pm"]
    visitor.click("Group Draw")
    expect visitor.texts(css(".tournaments p")) == ["Town Hall, 7 pm"]

    tab.type(field, "x".repeat(161))
    tab.click("Save")
    expect tab.is_visible("Keep this to 160 characters.")
    expect coverage_of(id).lineup.details.notice == "Town Hall, 7 pm"
  })
}

test "an official who is on the Pots tab at the first ball is taken to the draw" {
  play(() => {
    id = save_cup(spring_cup())
    tab = invited("olga", :official).0.open_tab("/tournaments/{id}?tab=pots")
    expect tab.texts(css("[role=tab]")) == ["Draw", "Teams", "Pots", "Conditions"]
    signed_in("admin").send(press_for(id, 1))
    expect becomes_true(2s, () => tab.is_visible("Ball 1 of 4"))
    expect tab.texts(css("[role=tab]")) == ["Draw", "Teams"]
    expect tab.texts(css("[role=tab][aria-selected=true]")) == ["Draw"]
  })
}

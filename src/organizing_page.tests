// The tabs in which an official prepares a draw.
import test_tabs { BrowserTab, css }
import server/scenarios { wait }
import ./account { joined, signed_in }
import ./drawing { seeded_cup, set_up }
import ./entries { coverage_of, enter_team, new_cup }
import ./main { play }
import ./organizing { north, titles }
import ./readiness { cup_of }

with scenarios, test_tabs

fn checklist(tab: BrowserTab) -> List<Text> { tab.texts(css(".checklist p")) }

test "an official fills the pots, and mends one that's too full" {
  play(() => {
    (id, admin) = (new_cup(2, 2), signed_in("admin"))
    for i, name in ["Ayr", "Bath", "Cork", "Deal"] { _ = enter_team(admin, id, name, north + i) }
    tab = admin.open_tab("/tournaments/{id}?tab=pots")
    expect checklist(tab) == ["4 teams have no pot yet."]
    for choice in ["Ayr in Pot 1", "Bath in Pot 1", "Cork in Pot 1", "Deal in Pot 2"] {
      tab.click("Put {choice}")
      wait(1s)
    }

    expect tab.texts(css(".size")) == ["3 of 2", "1 of 2"]
    expect checklist(tab) == ["Pot 1 has 3 teams, but there are only 2 groups."]

    tab.click("Move Bath")
    tab.press("right")
    tab.press("enter")
    expect tab.texts(css(".pot .name")) == ["Ayr", "Cork", "Bath", "Deal"]
    expect checklist(tab) == ["A complete draw is possible with these pots and limits."]
  })
}

test "the last pot is counted without the groups that have a bye" {
  play(() => {
    id = set_up(cup_of(["nse", "se", "wn"], byes: "AC"))
    tab = signed_in("admin").open_tab("/tournaments/{id}?tab=pots")
    expect tab.texts(css(".size")) == ["3 of 3", "2 of 3", "2 of 1"]
    expect tab.texts(css(".size.danger")) == ["2 of 1"]
    expect tab.screen().contains("Pot 3 takes only 1, one for each group without a bye.")
    expect checklist(tab) == ["Pot 3 has 2 teams and takes only 1, since 2 groups have byes."]

    tab.click("Move W6")
    tab.press("left")
    tab.press("enter")
    expect tab.texts(css(".size.success")) == ["3 of 3", "3 of 3", "1 of 1"]
    expect checklist(tab) == ["A complete draw is possible with these pots and limits."]
  })
}

test "an official is told of an impossible limit, and raises it" {
  play(() => {
    tab = signed_in("admin").open_tab("/tournaments/{seeded_cup(["ss", "ns"])}?tab=conditions")
    expect checklist(tab)
      == ["South has 3 teams, but 2 groups can hold only 2 of them. Its limit would have to be 2."]
    tab.type("Limit for region 2", "2 teams")
    tab.click("Save")
    expect checklist(tab) == ["A complete draw is possible with these pots and limits."]
    tab.click("Draw")
    expect tab.texts(css(".limit"))[1] == "3 teams, at most 2 in a group"
  })
}

test "an official deletes a tournament, which a secretary isn't offered" {
  play(() => {
    id = new_cup(2, 2)
    secretary = joined("ann").open_tab("/tournaments/{id}?tab=conditions")
    expect not secretary.is_visible("Conditions")
      and not secretary.is_visible("Delete this tournament")
    tab = signed_in("admin").open_tab("/tournaments/{id}?tab=conditions")
    tab.click("Delete this tournament")
    tab.click("Delete")
    expect tab.is_visible("No tournaments yet")
  })
}

test "an official's unsaved limit is still there after a look at the teams" {
  play(() => {
    tab = signed_in("admin").open_tab("/tournaments/{new_cup(2, 2)}?tab=conditions")
    tab.type("Limit for region 2", "2 teams")
    tab.click("Teams")
    tab.click("Conditions")
    expect tab.value("Limit for region 2") == "2"
  })
}

test "a title that's taken is refused by name, and each form keeps what was typed" {
  play(() => {
    _ = new_cup(2, 2)
    tab = signed_in("admin").open_tab("/new")
    tab.type("Tournament name", "Spring Cup")
    tab.type("Region 1", "Coast")
    tab.click("Create and open entries")
    expect tab.is_visible("There's already a tournament called Spring Cup.")
    expect tab.value("Tournament name") == "Spring Cup" and tab.value("Region 1") == "Coast"

    tab.type("Tournament name", "Shield")
    tab.click("Create and open entries")
    tab.click("Conditions")
    tab.type("Tournament name", "spring cup")
    tab.type("Region 1", "Hills")
    tab.click("Save")
    expect tab.is_visible("There's already a tournament called spring cup.")
    expect tab.value("Tournament name") == "spring cup" and tab.value("Region 1") == "Hills"
    expect titles() == ["Shield", "Spring Cup"]
  })
}

test "a new tournament whose reply is lost isn't told that its own title is taken" {
  play(() => {
    tab = signed_in("admin").open_tab("/new")
    tab.type("Tournament name", "Shield")
    tab.type("Region 1", "Coast")
    tab.set_network(each(:lost_reply(1), :repeat(5s)))
    tab.click("Create and open entries")
    wait(45s)
    expect tab.texts(css("h1")) == ["Shield"] and titles() == ["Shield"]
  })
}

// The Teams tab, as each kind of person uses it.
import test_tabs { BrowserTab, css, open_tab }
import server/scenarios { becomes_true, wait }
import ./entries
import ./helpers/cups { north, south, spring_cup, west }
import ./helpers/scenes {
  coverage_of, enter_team, press_for, save_cup, save_cup_of, save_empty_cup, save_teams,
}
import ./helpers/users { invited, join_by_form, joined, signed_in }
import ./main { play }
import ./people

with scenarios, test_tabs

fn column(tab: BrowserTab, number: Int) -> List<Text> {
  tab.texts(css("tbody td:nth-child({number})"))
}

test "a visitor joins, and enters, edits and withdraws a team" {
  play(() => {
    tab = open_tab("/tournaments/{save_empty_cup(3, 2)}?tab=teams")
    expect tab.is_visible("No team has entered yet.")
    tab.click("Sign in to enter a team")
    join_by_form(tab, "ann")
    tab.type("Team name", " ")
    tab.type("Home region", "East")
    tab.click("Enter team")
    expect tab.is_visible("Enter a name of up to 40 characters.")
    tab.type("Team name", "Ayr")
    tab.click("Enter team")
    expect tab.is_visible("1 of 6 places taken") and column(tab, 2) == ["East"]

    tab.click("Edit Ayr")
    tab.type(css("dialog select"), "West")
    tab.click("Save")
    expect column(tab, 2) == ["West"] and column(tab, 3) == ["No pot yet"]
    tab.click("Withdraw Ayr")
    tab.click("Withdraw the team")
    expect tab.is_visible("0 of 6 places taken")
  })
}

test "a secretary has buttons for their own team, and an official sees who entered each" {
  play(() => {
    (id, ann) = (save_empty_cup(2, 2), joined("ann"))
    _ = (enter_team(joined("bo"), id, "Bath", south), enter_team(ann, id, "Ayr", north))
    secretary = ann.open_tab("/tournaments/{id}?tab=teams")
    expect column(secretary, 1) == ["Ayr", "Bath"] and column(secretary, 4) == ["You", ""]
    expect secretary.is_visible("Edit Ayr") and not secretary.is_visible("Edit Bath")
    official = signed_in("admin").open_tab("/tournaments/{id}?tab=teams")
    expect column(official, 4) == ["ann ann@example.com", "bo bo@example.com"]
      and official.is_visible("Edit Bath")
  })
}

test "an official can tell which of two people with one name entered a team" {
  play(() => {
    id = save_empty_cup(2, 2)
    ((sam, _), (lee, _)) =
      (invited("sam", full_name: "Sam Lee"), invited("lee", full_name: "Sam Lee"))
    _ = (enter_team(sam, id, "Elgin", north), enter_team(lee, id, "Forfar", south))
    address: Text = "/tournaments/{id}?tab=teams"
    official = signed_in("admin").open_tab(address)
    expect column(official, 1) == ["Elgin", "Forfar"]
    expect column(official, 4) == ["Sam Lee sam@example.com", "Sam Lee lee@example.com"]

    expect column(sam.open_tab(address), 4) == ["You", ""]
    expect column(lee.open_tab(address), 4) == ["", "You"]
    expect column(open_tab(address, browser: "visitor"), 4).is_empty()
  })
}

type Sam = Int where 0 <= it < 3

test "an official finds each team's account, whoever entered it, and nobody else does" (
  entered_by: [Sam; 4],
  has_begun: Bool,
) {
  set_time_limit(5m)
  play(() => {
    (id, admin) = (save_empty_cup(2, 2), signed_in("admin"))
    sams = List.filled_by(3, sam => invited("sam{sam}", full_name: "Sam Lee").0)
    address: Text = "/tournaments/{id}?tab=teams"
    official = invited("olga", :official).0.open_tab(address)

    // The table has them in the opposite order.
    teams = spring_cup(derby_from: west).teams.reversed()
    save_teams(admin, id, teams, entered_by: entered_by.map(sam => copy sams[sam]))
    if has_begun { admin.send(press_for(id, 1)) }
    wait(2s)
    expect column(official, 4) == entered_by.reversed().map(sam => "Sam Lee sam{sam}@example.com")
    official.click("Draw")
    expect not official.screen().contains("@") and not official.screen().contains("Sam Lee")

    sent_to_visitor = open_tab(address, browser: "visitor").received_text()
    expect sent_to_visitor.contains("Crewe") and not sent_to_visitor.contains("@example.com")
    sent_to_sam = sams[0].open_tab(address).received_text()
    expect not sent_to_sam.contains("sam1@") and not sent_to_sam.contains("sam2@")
  })
}

test "a secretary is warned that a new region costs the team its pot, and visitors read why" {
  play(() => {
    (ann, admin) = (joined("ann"), signed_in("admin"))
    id = save_cup(spring_cup(derby_from: west), entered_by: [admin, admin, ann])
    tab = ann.open_tab("/tournaments/{id}?tab=teams")
    tab.click("Edit Crewe")
    expect tab.has_text(css("dialog .editor"), "changes its name or region, it loses its pot")
    tab.type(css("dialog select"), "North")
    tab.click("Save")
    expect column(tab, 3) == ["Pot 1", "Pot 1", "No pot yet", "Pot 2"]
    visitor = open_tab("/tournaments/{id}", browser: "visitor")
    expect visitor.texts(css(".checklist p")) == ["1 team has no pot yet."]
  })
}

test "a team is entered once, whatever the network does" {
  play(() => {
    id = save_empty_cup(2, 2)
    tab = joined("ann").open_tab("/tournaments/{id}?tab=teams")
    tab.type("Team name", "Ayr")
    tab.type("Home region", "East")
    tab.set_network(each(:lost_request(1), :lost_reply(1), :repeat(5s)))
    tab.click("Enter team")
    wait(45s)
    expect coverage_of(id).lineup.teams.size == 1 and tab.value("Team name") == ""
  })
}

test "an edit that the first ball overtakes is refused, with the reason" {
  play(() => {
    (id, admin) = (save_cup_of(["ns", "es"]), signed_in("admin"))
    tab = admin.open_tab("/tournaments/{id}?tab=teams")
    tab.click("Edit N1")
    tab.type("Team name", "Ayr")
    tab.set_network(:late_request(1s))
    tab.click("Save")
    admin.send(press_for(id, 1))
    expect becomes_true(10s, () => tab.has_text(css("body"), "The first ball has been drawn"))
    wait(5s)
    expect column(tab, 1) == ["E3", "N1", "S2", "S4"]
    expect column(tab, 3) == ["Pot 2", "Pot 1", "Pot 1", "Pot 2"]
    expect tab.is_visible("Entries froze when the first ball was drawn.")
      and not tab.is_visible("Edit N1")
  })
}

test "an official sees the address of their own account, and of one that's disabled" {
  play(() => {
    (id, admin, (ann, ann_id)) = (save_empty_cup(2, 2), signed_in("admin"), invited("ann"))
    _ = (enter_team(ann, id, "Ayr", north), enter_team(admin, id, "Bath", south))
    admin.send(Server.people.set_disabled(ann_id, true))
    expect column(admin.open_tab("/tournaments/{id}?tab=teams"), 4)
      == ["ann ann@example.com", "You admin@example.com"]
  })
}

test "the addresses leave the screen of an official who is demoted" {
  play(() => {
    (id, (olga, olga_id)) = (save_empty_cup(2, 2), invited("olga", :official))
    _ = enter_team(joined("ann"), id, "Ayr", north)
    tab = olga.open_tab("/tournaments/{id}?tab=teams")
    expect tab.is_visible("ann@example.com")
    signed_in("admin").send(Server.people.set_role(olga_id, :secretary))
    expect becomes_true(1m, () => not tab.screen().contains("ann@example.com"))
    expect column(tab, 1) == ["Ayr"]
    expect olga.send(Server.entries.emails(id)) fails e and e.kind is :forbidden
  })
}

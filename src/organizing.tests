import test_tabs
import server/scenarios { anonymous }
import ./account { joined, signed_in }
import ./main { play }
import ./tournament { Count, Region }
import ./following

with scenarios

pub const north = 1
pub const south = 2
pub const east = 3
pub const west = 4

pub fn cup_details(group_count: Count, pot_count: Count) -> Details {
  Details {
    title: "Spring Cup",
    group_count,
    pot_count,
    regions: [
      Region { id: north, name: "North" },
      Region { id: south, name: "South" },
      Region { id: east, name: "East" },
      Region { id: west, name: "West" },
    ],
  }
}

test "only an official creates a tournament, and anyone sees it" {
  play(() => {
    creating = Server.organizing.create(cup_details(4, 4))
    expect anonymous().send(creating) fails e and e.kind is :signed_out
    expect joined("ann").send(creating) fails e and e.kind is :forbidden
    id = signed_in("admin").send(creating)
    expect anonymous().send(Server.following.list()).map(summary => summary.id) == [id]
  })
}

test "a mistake in the format or the regions is explained" {
  play(() => {
    admin = signed_in("admin")
    expect admin.send(Server.organizing.create(cup_details(6, 3))) fails e
      and e.message == "6 groups of 3 make 18 teams, and a draw takes at most 16."

    var details = cup_details(2, 2)
    details.regions[1].name = " north "
    expect admin.send(Server.organizing.create(details)) fails e
      and e.message == "The region north is listed twice."
    details.regions[1] = Region { id: north, name: "South" }
    expect admin.send(Server.organizing.create(details)) fails e and e.message.contains("mixed up")
    details.regions.clear()
    expect admin.send(Server.organizing.create(details)) fails e
      and e.message == "List from 1 to 16 regions."
  })
}

test "an official creates a tournament on the page" with test_tabs {
  play(() => {
    expect not joined("ann").open_tab("/").is_visible("New tournament")
    tab = signed_in("admin").open_tab("/")
    tab.click("New tournament")
    tab.type("Tournament name", "Autumn  Shield")
    tab.type("Groups", "3")
    expect tab.is_visible("Each group takes one team from each pot, which makes 12 places.")
    tab.type("Region 1", "Coast")
    tab.click("Add a region")
    tab.type("Region 2", "Hills")
    tab.type("Limit for region 2", "2 teams")
    tab.click("Create and open entries")

    saved = copy anonymous().send(Server.following.list())[0].details
    expect saved.title == "Autumn Shield" and saved.group_count == 3 and saved.pot_count == 4
    expect saved.regions.map(region => "{region.name} {region.limit}") == ["Coast 1", "Hills 2"]
  })
}

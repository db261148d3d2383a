// Long names on a narrow screen. These need a layout, so they run in Chromium.
import calls { Seen }
import test_tabs { BrowserTab, css, open_tab }
import server/scenarios
import ./account { signed_in }
import ./drawing { press_for }
import ./entries { enter_team }
import ./main { play }
import ./organizing { cup_details, north }

with scenarios, test_tabs

test "a region's name doesn't cover its limit" {
  play(() => {
    var details = cup_details(2, 2)
    details.regions[0].name = "Berkshire, Buckinghamshire and Oxford"
    tab = open_tab("/tournaments/{signed_in("admin").send(Server.organizing.create(details))}")
    tab.resize(390, 800)
    name = tab.bounding_boxes(css(".limits .region"))[0]
    expect not name.overlaps(tab.bounding_boxes(css(".limit"))[0])
  })
}

fn too_wide(tab: BrowserTab, addresses: [Text]) -> List<Text> {
  addresses.filter(address => {
    tab.visit(address)
    tab.overflows_horizontally(css("html"))
  })
}

test "the longest names fit on every screen, before the draw and after it" {
  set_time_limit(3m)
  play(() => {
    var details = cup_details(2, 2)
    details.title = "W".repeat(80)
    details.notice = "W".repeat(160)
    for edit region in details.regions { region.name = "{"W".repeat(39)}{region.id}" }
    admin = signed_in("admin")
    id = admin.send(Server.organizing.create(details))
    var screens: List<Text> = ["/"]
    for name in ["draw", "teams", "pots", "conditions"] {
      screens.push("/tournaments/{id}?tab={name}")
    }

    // Three from one region are too many, so the checklist names it.
    extra = enter_team(admin, id, "M".repeat(40), north)
    var teams = List.filled_by(3, i => enter_team(admin, id, "{"W".repeat(39)}{i}", north + i % 2))
    tab = admin.open_tab("/")
    tab.resize(390, 800)
    expect too_wide(tab, screens) == []

    admin.send(Server.entries.withdraw(id, Seen.of(extra)))
    teams.push(enter_team(admin, id, "W".repeat(40), north + 2))
    for i, team in teams {
      admin.send(Server.organizing.set_pot(id, Seen.of(team), i / 2))
    }

    for number in 1..=4 { admin.send(press_for(id, number)) }
    expect too_wide(tab, screens[..3]) == []
  })
}

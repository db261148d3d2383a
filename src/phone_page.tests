// Long names on a narrow screen. These need a layout, so they run in Chromium.
import calls { Seen }
import test_tabs { BrowserTab, css, open_tab }
import server/scenarios
import ./entries
import ./helpers/cups { cup_details, north }
import ./helpers/downloads { download_rows, rows_in, save_winter_cup, with_contacts }
import ./helpers/scenes { draw_balls, enter_team, save_cup_of, save_empty_cup }
import ./helpers/users { invited, signed_in }
import ./main { play }
import ./organizing

with scenarios, test_tabs

test "a region's name doesn't cover its limit" {
  play(() => {
    var details = cup_details(2, 2)
    details.regions[0].name = "Berkshire, Buckinghamshire and Oxford"
    tab = open_tab("/tournaments/{signed_in("admin").send(Server.organizing.create(details))}")
    tab.resize(390, 800)
    name = tab.bounding_boxes(css(".limits .region"))[0]
    expect not name.overlaps(tab.bounding_boxes(css(".limit"))[0])
  })
}

fn too_wide(tab: BrowserTab, addresses: [Text]) -> List<Text> {
  addresses.filter(address => {
    tab.visit(address)
    tab.overflows_horizontally(css("html"))
  })
}

test "the longest names fit on every screen, before the draw and after it" {
  set_time_limit(3m)
  play(() => {
    var details = cup_details(2, 2)
    details.title = "W".repeat(80)
    details.notice = "W".repeat(160)
    for edit region in details.regions { region.name = "{"W".repeat(39)}{region.id}" }
    admin = signed_in("admin")
    id = admin.send(Server.organizing.create(details))
    var screens: List<Text> = ["/"]
    for name in ["draw", "teams", "pots", "conditions"] {
      screens.push("/tournaments/{id}?tab={name}")
    }

    // Three from one region are too many, so the checklist names it.
    extra = enter_team(admin, id, "M".repeat(40), north)
    var teams = List.filled_by(3, i => enter_team(admin, id, "{"W".repeat(39)}{i}", north + i % 2))
    tab = admin.open_tab("/")
    tab.resize(390, 800)
    expect too_wide(tab, screens) == []

    admin.send(Server.entries.withdraw(id, Seen.of(extra)))
    teams.push(enter_team(admin, id, "W".repeat(40), north + 2))
    for i, team in teams {
      admin.send(Server.organizing.set_pot(id, Seen.of(team), i / 2))
    }

    draw_balls(admin, id, through: 4)
    expect too_wide(tab, screens[..3]) == []
  })
}

test "byes can be chosen and seen on a phone" {
  set_time_limit(3m)
  play(() => {
    id = save_empty_cup(7, 3, byes: "CDEFG")
    tab = signed_in("admin").open_tab("/tournaments/{id}?tab=conditions")
    tab.resize(320, 800)
    expect tab.is_visible("Bye in Group G") and not tab.overflows_horizontally(css("html"))
    tab.click("Draw")
    expect tab.texts(css(".bye")) == List.filled(5, Text("Bye: no team from Pot 3"))
    expect not tab.overflows_horizontally(css("html, .bye"))
  })
}

test "an official can read all of a long email address, on a phone or a wider screen" {
  set_time_limit(3m)
  play(() => {
    (id, login) = (save_empty_cup(2, 2), "w".repeat(64))
    _ = enter_team(invited(login, full_name: "W".repeat(100)).0, id, "Ayr", north)
    tab = signed_in("admin").open_tab("/tournaments/{id}?tab=teams")
    for width in [320, 390, 800, 1280] {
      tab.resize(width, 800)
      expect tab.is_visible("{login}@example.com")
      shown = tab.bounding_box(css(".email"))
      expect 0.0 <= shown.x and shown.x + shown.width <= F64(width)
      expect not tab.overflows_horizontally(css("html, td"))
    }
  })
}

test "the groups can be downloaded on a phone, also during a replay" {
  set_time_limit(3m)
  play(() => {
    cup = save_winter_cup()
    draw_balls(cup.olga, cup.id, through: 5)
    tab = cup.olga.open_tab("/")
    tab.resize(320, 800)
    for query in ["", "?ball=2"] {
      tab.visit("/tournaments/{cup.id}{query}")
      expect not tab.overflows_horizontally(css("html, .stage"))
      expect download_rows(tab) == rows_in(with_contacts)
    }
  })
}

test "the reason that unsaved conditions hold up the draw is in view without scrolling" {
  set_time_limit(3m)
  play(() => {
    tab = signed_in("admin").open_tab("/tournaments/{save_cup_of(["ns", "es"])}?tab=conditions")
    tab.resize(320, 568)
    tab.type("Limit for region 2", "2 teams")
    tab.click("Draw")
    for (width, height) in [(320, 568), (390, 664), (1280, 600)] {
      tab.resize(width, height)
      notice = tab.bounding_box(css(".unsaved"))
      expect 0.0 <= notice.y and notice.y + notice.height <= F64(height)
      expect not tab.overflows_horizontally(css("html, .stage"))
      tab.reload()
    }
  })
}

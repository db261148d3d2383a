// Long names on a narrow screen. These need a layout, so they run in Chromium.
import test_tabs { css, open_tab }
import server/scenarios
import ./account { signed_in }
import ./main { play }
import ./organizing { cup_details }

with scenarios, test_tabs

test "a region's name doesn't cover its limit" {
  play(() => {
    var details = cup_details(2, 2)
    details.regions[0].name = "Berkshire, Buckinghamshire and Oxford"
    tab = open_tab("/tournaments/{signed_in("admin").send(Server.organizing.create(details))}")
    tab.resize(390, 800)
    name = tab.bounding_boxes(css(".limits .region"))[0]
    expect not name.overlaps(tab.bounding_boxes(css(".limit"))[0])
  })
}

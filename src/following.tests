import test_tabs { css, open_tab }
import server/scenarios
import ./helpers/cups { north }
import ./helpers/scenes { draw_balls, enter_team, save_cup_of, save_empty_cup }
import ./helpers/users { join_by_form, signed_in }
import ./main { play }

test "a visitor sees the empty list, joins, and signs out again" with scenarios, test_tabs {
  play(() => {
    tab = open_tab("/")
    expect tab.is_visible("No tournaments yet")
    tab.click("Sign in or join")
    join_by_form(tab, "ann")
    expect tab.address() == "/"
    tab.click("Account menu")
    tab.click("Sign out")
    expect tab.is_visible("Sign in or join")
  })
}

test "the list shows how far each tournament has got, newest first" with scenarios, test_tabs {
  play(() => {
    admin = signed_in("admin")
    (finished, live) = (save_cup_of(["ns", "es"]), save_cup_of(["ns", "es"]))
    draw_balls(admin, finished, through: 4)
    draw_balls(admin, live, through: 3)
    _ = save_cup_of(["ns", "es"])
    _ = enter_team(admin, save_empty_cup(3, 2), "Ayr", north)

    tab = open_tab("/")
    expect tab.texts(css("li .badge"))
      == ["Entries open", "Awaiting the draw", "Live", "Draw complete"]
    bar = css("li:nth-child(3) progress")
    expect tab.attribute(bar, "value") == "3" and tab.attribute(bar, "max") == "4"
    expect tab.texts(css("li small")) == [
      "3 groups of 2 · 1 of 6 teams entered",
      "2 groups of 2 · 4 of 4 teams entered",
      "2 groups of 2 · 3 of 4 teams drawn",
      "2 groups of 2 · 4 of 4 teams drawn",
    ]
  })
}

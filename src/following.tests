import test_tabs { open_tab }
import server/scenarios
import ./account { join_by_form }
import ./main { play }

test "a visitor sees the empty list, joins, and signs out again" with scenarios, test_tabs {
  play(() => {
    tab = open_tab("/")
    expect tab.is_visible("No tournaments yet")
    tab.click("Sign in or join")
    join_by_form(tab, "ann")
    expect tab.address() == "/"
    tab.click("Account menu")
    tab.click("Sign out")
    expect tab.is_visible("Sign in or join")
  })
}

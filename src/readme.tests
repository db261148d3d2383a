// README.md's first draw, step by step. If a label changes here, change it there too.
import test_tabs { css, open_tab, role }
import server/scenarios { wait }
import ./helpers/users { sign_in_by_form }
import ./main { play }

const if_ayr_is_first = """
  Group,Pot,Team,Region,Contact,Email
  "A","1","Ayr","North","Admin","admin@example.com"
  "A","2","Derby","South","Admin","admin@example.com"
  "B","1","Bath","South","Admin","admin@example.com"
  "B","2","Crewe","East","Admin","admin@example.com"
  """

const if_bath_is_first = """
  Group,Pot,Team,Region,Contact,Email
  "A","1","Bath","South","Admin","admin@example.com"
  "A","2","Crewe","East","Admin","admin@example.com"
  "B","1","Ayr","North","Admin","admin@example.com"
  "B","2","Derby","South","Admin","admin@example.com"
  """

test "a newcomer's first draw goes as README.md says" with scenarios, test_tabs {
  play(() => {
    tab = open_tab("/")
    tab.click("Sign in or join")
    sign_in_by_form(tab, "admin", "a-password")

    tab.click("New tournament")
    tab.type("Tournament name", "Spring Cup")
    tab.type("Groups", "2")
    tab.type("Pots", "2")
    for at, region in ["North", "South", "East"] {
      if at > 0 { tab.click("Add a region") }
      tab.type("Region {at + 1}", region)
    }

    tab.click("Create and open entries")
    for (team, region) in [
      ("Ayr", "North"), ("Bath", "South"), ("Crewe", "East"), ("Derby", "South"),
    ] {
      tab.type("Team name", team)
      tab.type("Home region", region)
      tab.click("Enter team")
      wait(1s)
    }

    tab.click(role(:tab, "Pots"))
    for choice in ["Ayr in Pot 1", "Bath in Pot 1", "Crewe in Pot 2", "Derby in Pot 2"] {
      tab.click("Put {choice}")
      wait(1s)
    }

    expect tab.is_visible("A complete draw is possible with these pots and limits.")
    tab.click("Draw")
    tab.click("Draw ball 1")
    tab.click("Freeze and draw")
    is_ayr_first = tab.texts(css(".words h2")) == ["Ayr"]
    for number in 2..=4 {
      wait(1s)
      tab.click("Draw ball {number}")
    }

    wait(1s)
    tab.click("Download the groups")
    wait(2s)
    [file] = tab.downloads() else panic("there should be one file")
    expected = if is_ayr_first { if_ayr_is_first } else { if_bath_is_first }
    expect file.name == "Spring Cup.csv"
    expect file.body == "\u{feff}{expected}\n".replace("\n", "\r\n").bytes
  })
}

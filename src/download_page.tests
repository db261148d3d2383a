// The button that downloads the groups.
import test_tabs { css, open_tab }
import server/scenarios { becomes_true, kill, start, wait }
import ./helpers/cups { spring_cup }
import ./helpers/downloads {
  download_rows, rows_in, save_winter_cup, with_contacts, without_contacts,
}
import ./helpers/scenes { draw_balls, save_cup }
import ./helpers/users { signed_in }
import ./main { play }

with scenarios, test_tabs

test "the button appears at the last ball, for an official and a visitor" {
  play(() => {
    cup = save_winter_cup()
    (olga, visitor) = (
      cup.olga.open_tab("/tournaments/{cup.id}"),
      open_tab("/tournaments/{cup.id}", browser: "phone"),
    )
    for number in 1..=5 {
      wait(2s)
      expect [olga, visitor].all(tab => not tab.is_visible("Download the groups"))
      olga.click("Draw ball {number}")
      if number == 1 { olga.click("Freeze and draw") }
    }

    expect becomes_true(2s, () => [olga, visitor].all(tab => tab.is_visible("Download the groups")))
    wait(1s)
    expect download_rows(olga) == rows_in(with_contacts)
    expect download_rows(visitor) == rows_in(without_contacts)
    file = copy olga.downloads()[0]
    expect file.name == "Winter Cup.csv" and file.body.starts_with("\u{feff}Group,")
    expect not olga.screen().contains("@example.com")
  })
}

test "the file has the finished draw during a replay, and after a restart" {
  play(() => {
    cup = save_winter_cup()
    draw_balls(cup.olga, cup.id, through: 5)
    tab = cup.olga.open_tab("/tournaments/{cup.id}")
    tab.click("Replay ball 2")
    (screen, address) = (tab.screen(), tab.address())
    expect download_rows(tab) == rows_in(with_contacts)
    expect tab.is_visible("Replay: ball 2 of 5")
    expect tab.screen() == screen and tab.address() == address

    kill()
    start([])
    tab.reload()
    expect download_rows(tab) == rows_in(with_contacts)
  })
}

test "a replay of an unfinished draw has no button" {
  play(() => {
    cup = save_winter_cup()
    draw_balls(cup.olga, cup.id, through: 4)
    tab = cup.olga.open_tab("/tournaments/{cup.id}?ball=4")
    expect tab.is_visible("Replay: ball 4 of 5") and not tab.is_visible("Download the groups")
  })
}

test "a click saves one file, even if the request or its reply is lost" {
  play(() => {
    cup = save_winter_cup()
    draw_balls(cup.olga, cup.id, through: 5)
    tab = cup.olga.open_tab("/tournaments/{cup.id}")
    tab.set_network(each(:lost_request(1), :lost_reply(1)), only: "download")
    tab.click("Download the groups")
    wait(45s)
    expect tab.downloads().map(file => rows_in(file.text())) == [rows_in(with_contacts)]
  })
}

test "names keep their own apostrophes and letters, on the screen and in the file" {
  var cup = spring_cup()
  typed: List<Text> = ["St Mary’s", "KASIMPAŞA", "Ayr “B”", "Sarıyer"]
  for at, name in typed { cup.teams[at].entry.name = name }
  play(() => {
    (id, admin) = (save_cup(cup), signed_in("admin"))
    draw_balls(admin, id, through: 4)
    tab = open_tab("/tournaments/{id}")
    expect tab.texts(css(".group .name")).sorted() == typed.sorted()
    expect download_rows(tab)[1..].map(row => row[2]).sorted() == typed.sorted()
  })
}

import server/scenarios { TestClient, anonymous, stored_rows }
import ../share/choices { Name }
import ./draw { Roll }
import ./helpers/cups { after_rolls, spring_cup, tight_cup, tight_cup_with_byes, west }
import ./helpers/downloads { rows_in, save_winter_cup, with_contacts, without_contacts }
import ./helpers/scenes { draw_balls, edit_team, giving_byes, press_for, save_cup, save_empty_cup }
import ./helpers/users { invited, joined, signed_in }
import ./main { play }
import ./people
import ./readiness

fn rows_for(reader: TestClient, id: Str) -> List<List<Text>> {
  rows_in(reader.send(Server.spreadsheet.download(id)).text)
}

test "a visitor's file has the groups in order, and a row for the bye" with scenarios {
  play(() => {
    cup = save_winter_cup()
    draw_balls(cup.olga, cup.id, through: 5)
    sheet = anonymous().send(Server.spreadsheet.download(cup.id))
    expect sheet.file_name == "Winter Cup.csv"
    expect sheet.text == "\u{feff}{without_contacts}\n".replace("\n", "\r\n")
  })
}

test "an official's file has every contact, and a secretary's has only their own" with scenarios {
  play(() => {
    cup = save_winter_cup()
    draw_balls(cup.olga, cup.id, through: 5)
    expect rows_for(cup.olga, cup.id) == rows_in(with_contacts)
    expect rows_for(signed_in("admin"), cup.id) == rows_in(with_contacts)
    expect rows_for(joined("cy"), cup.id) == rows_in(without_contacts)
    expect rows_for(cup.ann, cup.id) == rows_in("""
      Group,Pot,Team,Region,Contact,Email
      A,1,Ayr,North,Ann,ann@example.com
      A,2,Crewe,South,,
      A,3,,,,
      B,1,Bath,South,Ann,ann@example.com
      B,2,Derby,West,,
      B,3,Elgin,North,,
      """)
  })
}

test "an official who is demoted or disabled stops getting the contacts" with scenarios {
  play(() => {
    (cup, admin, (pat, pat_id)) = (save_winter_cup(), signed_in("admin"), invited("pat", :official))
    draw_balls(cup.olga, cup.id, through: 5)
    expect rows_for(pat, cup.id) == rows_in(with_contacts)
    if each(true, false) {
      admin.send(Server.people.set_role(pat_id, :secretary))
    } else {
      admin.send(Server.people.set_disabled(pat_id, true))
    }

    expect rows_for(pat, cup.id) == rows_in(without_contacts)
  })
}

test "a bye that was moved to Group B has the last row" with scenarios {
  play(() => {
    cup = save_winter_cup()
    _ = cup.olga.send(giving_byes(cup.id, "B"))
    draw_balls(cup.olga, cup.id, through: 5)
    expect rows_for(cup.olga, cup.id) == rows_in("""
      Group,Pot,Team,Region,Contact,Email
      A,1,Bath,South,Ann,ann@example.com
      A,2,Derby,West,Bo,bo@example.com
      A,3,Elgin,North,Olga,olga@example.com
      B,1,Ayr,North,Ann,ann@example.com
      B,2,Crewe,South,Bo,bo@example.com
      B,3,,,,
      """)
  })
}

test "odd names come through as text, and keep their secretaries" with scenarios {
  play(() => {
    cup = save_winter_cup()
    edit_team(cup.olga, cup.id, 4, ayr => { ayr.name = `Évry, "the Blues"` })
    edit_team(cup.olga, cup.id, 2, crewe => { crewe.name = "=1+1" })
    edit_team(cup.olga, cup.id, 1, derby => { derby.name = "Bye" })
    draw_balls(cup.olga, cup.id, through: 5)
    rows = rows_for(cup.olga, cup.id)
    expect rows[1] == ["A", "1", `Évry, "the Blues"`, "North", "Ann", "ann@example.com"]
    expect rows[2] == ["A", "2", "'=1+1", "South", "Bo", "bo@example.com"]
    expect rows[5] == ["B", "2", "Bye", "West", "Bo", "bo@example.com"]
  })
}

// Gives this name to a team, its region and its secretary, and returns those three cells.
fn cells_for_name(typed: Name) -> List<Text> {
  (admin, secretary) = (signed_in("admin"), invited("-ann", full_name: typed).0)
  var cup = spring_cup(derby_from: west)
  cup.teams[0].entry.name = typed
  cup.details.regions[0].name = typed
  id = save_cup(cup, entered_by: [secretary])
  draw_balls(admin, id, through: 4)
  [row] = rows_for(admin, id).filter(it => it[5] == "'-ann@example.com") else panic("no such row")
  row[2..5]
}

test "nothing that someone typed is run or read as a number, in any column" with scenarios {
  typed: Name = each("=1+1", "+1+1", "-1+1", "+1", "@SUM(1)", "007", "3-4")
  play(() => { expect cells_for_name(typed) == List.filled(3, "'{typed}") })
}

test "a harmless name gets no apostrophe" with scenarios {
  typed: Name =
    each("E9", "1860", "1. FC Köln", "April 25", "'s-Hertogenbosch", `"Ayr", North; 東京`)
  play(() => { expect cells_for_name(typed) == List.filled(3, Text(typed)) })
}

test "downloading changes nothing that's saved" with scenarios {
  play(() => {
    cup = save_winter_cup()
    draw_balls(cup.olga, cup.id, through: 5)
    before = stored_rows()
    for reader in [cup.olga, cup.ann, anonymous()] { _ = rows_for(reader, cup.id) }
    expect stored_rows() == before and before.any(row => row.value.contains("Elgin"))
  })
}

test "there's no file until the last ball" with scenarios {
  play(() => {
    (cup, refusal) = (save_winter_cup(), "The groups can be downloaded once the draw is complete.")
    expect rows_for(cup.olga, save_empty_cup(2, 2)) fails calls.CallError(e)
      and e.message == refusal
    expect rows_for(cup.olga, "no-such-cup") fails calls.CallError(e) and e.kind is :not_found
    for number in 1..=5 {
      expect rows_for(cup.olga, cup.id) fails calls.CallError(e) and e.message == refusal
      cup.olga.send(press_for(cup.id, number))
    }

    expect rows_for(cup.olga, cup.id).size == 7
  })
}

test "every format's rows go by group and then pot, with each team where its ball put it" (
  groups: u8,
  pots: u8,
  regions: [u8; 16],
  bye_seed: u32?,
  rolls: [Roll; 16],
) {
  set_time_limit(2m)
  ready = if bye_seed is some(seed) {
    tight_cup_with_byes(seed)
  } else {
    tight_cup(groups, pots, regions)
  }

  if not readiness.obstacles(ready).is_empty() { return }
  cup = after_rolls(ready, rolls[..ready.teams.size])

  var expected = List<Slot>()
  for group in 0..cup.details.group_count {
    for pot in 0..cup.details.pot_count {
      ball =
        cup.balls.first_where(it => it.placement.group == group and cup.teams[it.team].pot == pot)
      expected.push(Slot { group, pot, team: ball?.team })
    }
  }

  expect slots(cup) == expected
}

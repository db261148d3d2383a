// A finished draw as a CSV file.
import calls
import csv
import server/backend { User }
import server/members { Members }
import ../share/labels { group_letter }
import ./access { Contact }
import ./state { database, State }
import ./tournament { Tournament }

pub data Sheet { file_name: Text, text: Text }

// A query that takes `db` can't read the accounts.
export query download(user: User?, id: Text) -> Sheet by anyone {
  sheet_for(database.state(), database.members(), user, id)
}

pub fn sheet_for(db: State, accounts: Members, reader: User?, id: Str) -> Sheet {
  cup = access.to_follow(db, id)
  sheet_of(cup, cup.teams.map(team => access.contact_of(db, accounts, reader, team.secretary_id)))
}

// There's a contact for each team, in the same order.
fn sheet_of(cup: Tournament, contacts: [Contact]) -> Sheet {
  var writer = csv.Writer.for_people(',')
  writer.write_row(["Group", "Pot", "Team", "Region", "Contact", "Email"])
  for slot in slots(cup) {
    row = cells(cup, contacts, slot)
    writer.write_row_with_nulls(row, [], kinds: row.map(cell => format_for(cell)))
  }

  // Without a byte-order mark, Excel garbles accents.
  Sheet { file_name: "{cup.details.title}.csv", text: "\u{feff}{writer.take_text()}" }
}

// Both put an apostrophe before a formula. `:words` also keeps 007 or 3-4 from being read as a
// number or a date, but it would put one before a name such as E9, which needs none.
fn format_for(cell: Str) -> csv.ColumnFormat {
  if cell.bytes.first() is some('a'..='z' | 'A'..='Z') { :general } else { :words }
}

// `team` is a position among the teams, or none for a bye.
data Slot { group: Int, pot: Int, team: Int? }

fn slots(cup: Tournament) -> List<Slot> {
  claim succeeds
    == (cup.balls.size > 0 and every team in 0..cup.teams.size {
      any ball in cup.balls { ball.team == team }
    })

  // Every team has exactly one slot, which is in its own pot and in the group that its ball names.
  claim if succeeds {
    every team in 0..cup.teams.size { result.count(slot => slot.team == team) == 1 }
  }

  claim if succeeds {
    every slot in result {
      if slot.team is some(team) {
        cup.teams.get(team)?.pot == slot.pot
          and any ball in cup.balls { ball.team == team and ball.placement.group == slot.group }
      } else {
        slot.pot == cup.details.pot_count - 1 and any bye in cup.details.byes { bye == slot.group }
      }
    }
  }

  claim if succeeds { result.size == cup.teams.size + cup.details.byes.size }

  // They go by group, and then by pot.
  claim if succeeds {
    every at in 1..result.size {
      (result[at - 1].group, result[at - 1].pot) <= (result[at].group, result[at].pot)
    }
  }

  if not cup.has_begun() or not cup.board().is_finished() {
    fail calls.invalid("The groups can be downloaded once the draw is complete.")
  }

  teams = List.filled_by(cup.teams.size, team => Slot {
    group: cup.group_of(team) else panic("every team has been drawn"),
    pot: cup.teams[team].pot else panic("a team that has been drawn has a pot"),
    team,
  })

  byes = cup.details.byes.map(group => Slot { group, pot: cup.details.pot_count - 1, team: none })
  (teams + byes).sorted_by(slot => (slot.group, slot.pot))
}

fn cells(cup: Tournament, contacts: [Contact], slot: Slot) -> List<Text> {
  (group, pot) = (group_letter(slot.group), "{slot.pot + 1}")
  at = slot.team else return [group, pot, "", "", "", ""]
  (team, contact) = (cup.teams[at], contacts[at])
  [group, pot, team.entry.name, cup.region_of(team).name, contact.name, contact.email]
}

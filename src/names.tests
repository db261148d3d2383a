import calls { Edit }
import server/scenarios { Reply, anonymous, checkpoint }
import ../share/choices { Entry, Name }
import ../share/joining { anyone_may_join }
import ./account
import ./entries
import ./helpers/cups { cup_details, north }
import ./helpers/scenes { coverage_of, creating_titled, enter_team, naming_regions, save_empty_cup }
import ./helpers/users { mailed_code, signed_in }
import ./main { play }
import ./organizing
import ./people

test "a name is refused, or is still valid once it has been tidied" (name: Name) {
  tidied = checked(name) catch _ {
    expect not name.bytes.any(byte => byte is '!'..='~')
    return
  }

  expect Name.of(tidied) is not none
}

test "one that's just a space or a control character is refused" {
  code = u8(each(0..=160))
  if code is '!'..='~' {
    expect checked("{Char(code)}") == "{Char(code)}"
  } else {
    expect checked("{Char(code)}") fails _
  }
}

// These come from Unicode's tables, and not from the code's idea of what's hidden.
fn chars_with(property: Str) -> List<Char> {
  ends = unicode.property_ranges(property) else panic("there's no such property")
  var chars = List<Char>()
  for at in 0..ends.size by 2 {
    for code in ends[at]..=ends[at + 1] { chars.push(Char.of(code) else panic("not a character")) }
  }

  chars
}

test "no character without ink makes a name, or tells two apart" {
  for c in chars_with(each("White_Space", "Cc", "Default_Ignorable_Code_Point")) {
    expect are_alike("{c}Ayr {c} United{c}", "Ayr United")
    expect checked("{c}") fails _
  }
}

test "no name keeps a character that changes the direction of text" {
  for c in chars_with("Bidi_Control") { expect tidy("{c}A{c}yr{c}") == "Ayr" }
}

test "a name keeps the hidden characters that its script or its emoji need" {
  name: Str = each("Évry", "الأهلي", "ذوب\u{200c}آهن", "Ayr \u{2764}\u{fe0f}\u{200d}\u{1f525}")
  expect tidy(name) == name
}

test "every letter counts as the same as its capital and its small form" {
  for c in chars_with(each("Lu", "Ll", "Lt")) {
    name = "a{c}a"
    expect are_alike(name, unicode.upper(name)) and are_alike(name, unicode.lower(name))
    expect are_alike(name, "a{unicode.lower_char(c)}a")
  }
}

// Each row has the ways to type one letter or mark.
const spellings: List<List<Str>> = [
  ["i", "I", "İ", "ı", "I\u{307}", "i\u{307}"],
  ["í", "Í", "ı\u{301}", "İ\u{301}"],
  ["ị", "Ị", "ı\u{323}", "İ\u{323}"],
  ["ï", "Ï"],
  ["l", "L"],
  ["z", "Z"],
  ["ż", "Ż", "z\u{307}"],
  ["s", "S"],
  ["ş", "Ş"],
  ["α", "Α"],
  ["ά", "Ά"],
  ["'", "‘", "’"],
  [`"`, "“", "”"],
  ["''"],
  ["„"],
  ["«"],
  ["´"],
  [","],
  ["-"],
  [""],
]

test "two names are alike exactly when they have the same letters and marks, however they're typed" {
  typed = List
    .filled_by(spellings.size, row => spellings[row].map(text => (row, text)))
    .flat_map(row => row)
  for (first_row, first) in typed {
    for (second_row, second) in typed {
      expect are_alike("Ki{first}r{first}", "Ki{second}r{second}") == (first_row == second_row)
    }
  }
}

type NameField = new_team | edited_team | title | region | invitation | joining

// Returns the reply, and every name that's then on show.
fn submit(field: NameField, name: Name) -> (Reply, List<Text>) {
  (id, admin, since) = (save_empty_cup(2, 2), signed_in("admin"), checkpoint())
  (team, entry) = (enter_team(admin, id, "Bath", north), Entry { name, region_id: north })
  var details = cup_details(2, 2)
  if field is :title { details.title = name } else { details.regions[0].name = name }
  reply = match field {
    :new_team => admin.post_call(Server.entries.enter(id, entry))
    :edited_team => admin.post_call(Server.entries.update(id, team.id, Edit.of(team.entry, entry)))
    :title | :region => {
      admin.post_call(Server.organizing.update(id, Edit.of(cup_details(2, 2), details)))
    }
    :invitation => admin.post_call(Server.people.invite(name, "ann@example.com", :secretary))
    :joining => {
      anonymous().send(Server.account.join("Ann", "ann@example.com", "a-password", none))
      code = mailed_code("ann", since)
      anonymous().post_call(Server.account.join(name, "ann@example.com", "a-password", code))
    }
  }

  lineup = copy coverage_of(id).lineup
  var shown = admin.send(Server.people.list()).map(person => person.name)
  shown.append(lineup.teams.map(it => Text(it.entry.name)))
  shown.append([Text(lineup.details.title), Text(lineup.details.regions[0].name)])
  (reply, shown)
}

test "every field for a name tidies it, and refuses one that can't be seen" with scenarios {
  (field, is_visible) = (NameField.all[each(0..NameField.all.size)], each(true, false))
  if field is :joining and not anyone_may_join { return }
  play(() => {
    if is_visible {
      expect submit(field, " Ayr\u{a0}\u{a0}United\u{202e}").1.has("Ayr United")
    } else {
      expect submit(field, "\u{ad} \u{2800}\u{200e}").0.status() == 400
    }
  })
}

// Whether the second name is accepted beside the first as a team, as a region and as a title.
fn acceptances(first: Name, second: Name) -> List<Bool> {
  (id, admin) = (save_empty_cup(2, 2), signed_in("admin"))
  _ = enter_team(admin, id, first, north)
  _ = admin.send(naming_regions(id, [first]))
  _ = admin.send(creating_titled(first))
  [
    admin.post_call(Server.entries.enter(id, Entry { name: second, region_id: north })),
    admin.post_call(naming_regions(id, [first, second])),
    admin.post_call(creating_titled(second)),
  ].map(reply => {
    expect reply.status() is 200 | 400
    reply.status() == 200
  })
}

test "a Turkish name in capitals is the same team, region or title" with scenarios {
  (first, second): (Name, Name) = each(
    ("Beşiktaş", "BEŞİKTAŞ"),
    ("Kasımpaşa", "KASIMPAŞA"),
    ("Şehir Kupası", "ŞEHİR KUPASI"),
    ("Sarıyer", "Sariyer"),
    ("Inter", "INTER"),
  )
  play(() => { expect acceptances(first, second) == [false, false, false] })
}

test "a phone's apostrophe or quotation mark makes no other team, region or title" with scenarios {
  (first, second): (Name, Name) =
    each(("St Mary's", "St Mary’s"), ("'t Zand", "‘t Zand"), (`Ayr "B"`, "Ayr “B”"))
  play(() => { expect acceptances(first, second) == [false, false, false] })
}

test "other accents and punctuation still tell names apart" with scenarios {
  (first, second): (Name, Name) =
    each(("Évry", "Evry"), ("St Marys", "St Mary's"), ("Άρης", "ΑΡΗΣ"))
  play(() => { expect acceptances(first, second) == [true, true, true] })
}

// Names that people type.
import calls
import unicode

// Returns the name to save. It's never blank or longer than what was typed, so callers store it as
// the same type, whose own guard would catch a slip here.
pub fn checked(typed: Str) -> Text {
  if visible_part(typed).is_empty() { fail calls.invalid("Enter a name that can be seen.") }
  tidy(typed)
}

// Names that count as the same have the same key. The store indexes titles by it, so run
// `stet accept` after changing it.
pub fn key_of(name: Str) -> Text {
  with_straight_quotes(with_one_i(unicode.name_key(visible_part(name))))
}

// Turkish pairs ı with I and i with İ. A name doesn't say what language it's in, so all four count
// as i. In lower case, I is already an i, and İ is an i with an extra dot, U+0307.
fn with_one_i(lower_case: Str) -> Text {
  var plain = "", letter = ' '

  // Decomposing puts each accent after its letter, so that í and an accented ı end up the same.
  for c in unicode.nfd(lower_case).chars {
    // Another accent can come between an i and its extra dot, so this keeps the latest letter.
    if unicode.mark_category(c) is none { letter = c }
    match c {
      'ı' => plain.push('i')
      '\u{307}' if letter is 'i' | 'ı' => {}
      else => plain.push_char(c)
    }
  }

  plain
}

// Phones curl these as they're typed.
fn with_straight_quotes(name: Str) -> Text {
  var straight = ""
  for c in name.chars {
    match c {
      '‘' | '’' => straight.add("'")
      '“' | '”' => straight.add(`"`)
      else => straight.push_char(c)
    }
  }

  straight
}

pub fn are_alike(a: Str, b: Str) -> Bool { key_of(a) == key_of(b) }

// Some names that are alike. `name` is what can be seen of the first, which may be nothing, and
// `second_at` is the position of the second.
pub data Repeat { name: Text, count: Int, second_at: Int }

// These are in the order of their first names.
pub fn repeats(names: [Text]) -> List<Repeat> {
  claim result.is_empty() == every at, name in names {
    every later in at + 1..names.size { not are_alike(name, names[later]) }
  }

  keys = names.map(name => key_of(name))
  var found = List<Repeat>()
  for at, key in keys {
    invariant found.is_empty() == every done in 0..at {
      every later in done + 1..keys.size { keys[done] != keys[later] }
    }

    if keys[at + 1..].find(key) is some(gap) and not keys[..at].has(key) {
      found.push(Repeat {
        name: visible_part(names[at]),
        count: keys.count(other => other == key),
        second_at: at + 1 + gap,
      })
    }
  }

  found
}

// A page shows a run of spaces as one, so names that differ only in their spaces would look alike.
fn tidy(name: Str) -> Text {
  unsteered = unicode.split_where(name, steers_text).join("")
  unicode.split_where(unsteered, is_gap).filter(word => not word.is_empty()).join(" ")
}

// A saved name keeps what this drops, since some scripts and emoji are shaped by it.
fn visible_part(name: Str) -> Text {
  tidy(unicode.split_where(tidy(name), unicode.is_default_ignorable).join(""))
}

// These can reverse the rest of a sentence that has the name in it.
fn steers_text(c: Char) -> Bool {
  c is '\u{61c}' | '\u{200e}' | '\u{200f}' | '\u{202a}'..='\u{202e}' | '\u{2066}'..='\u{2069}'
}

// The last are Braille's blank and Hangul's fillers, which look like spaces.
fn is_gap(c: Char) -> Bool {
  c.is_space() or unicode.category(c) is :control or c is '\u{2800}' | '\u{3164}' | '\u{ffa0}'
}

expect tidy("  North   East ") == "North East"
expect repeats(["Évry", "Ayr", " éVRY"]) == [Repeat { name: "Évry", count: 2, second_at: 2 }]
expect repeats(["Évry", "Evry"]).is_empty()
expect not are_alike("\u{410}yr", "Ayr")  // The first has a Cyrillic A.

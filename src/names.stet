// Names that people type.
import calls
import unicode

// Returns the name to save, which is never longer than what was typed.
pub fn checked(typed: Str) -> Text {
  if visible_part(typed).is_empty() { fail calls.invalid("Enter a name that can be seen.") }
  tidy(typed)
}

// Names that count as the same have the same key.
pub fn key_of(name: Str) -> Text {
  var key = "", is_on_i = false
  for c in unicode.nfd(unicode.name_key(visible_part(name))).chars {
    if unicode.mark_category(c) is none { is_on_i = c is 'i' | 'ı' }
    match c {
      // Turkish pairs ı with I and i with İ, which is by now an i and a dot. A name doesn't say
      // what language it's in, so all four are one letter.
      'ı' => key.push('i')
      '\u{307}' if is_on_i => {}

      // Phones curl these as they're typed.
      '‘' | '’' => key.add("'")
      '“' | '”' => key.add(`"`)
      else => key.push_char(c)
    }
  }

  key
}

pub fn are_alike(a: Str, b: Str) -> Bool { key_of(a) == key_of(b) }

pub fn first_repeat(names: [Text]) -> Text? {
  for at, name in names {
    if names[..at].any(earlier => are_alike(earlier, name)) { return name }
  }

  none
}

// `name` is what can be seen of the first of them, which may be nothing.
pub data Repeat { name: Text, count: Int }

pub fn repeats(names: [Text]) -> List<Repeat> {
  claim result.is_empty() == every at, name in names {
    every later in at + 1..names.size { not are_alike(name, names[later]) }
  }

  keys = names.map(name => key_of(name))
  var found = List<Repeat>()
  for at, key in keys {
    invariant found.is_empty() == every done in 0..at {
      every later in done + 1..keys.size { keys[done] != keys[later] }
    }

    if keys[at + 1..].has(key) and not keys[..at].has(key) {
      found.push(Repeat { name: visible_part(names[at]), count: keys.count(other => other == key) })
    }
  }

  found
}

// A page shows a run of spaces as one, so names that differ only in their spaces would look alike.
fn tidy(name: Str) -> Text {
  unsteered = unicode.split_where(name, steers_text).join("")
  unicode.split_where(unsteered, is_gap).filter(word => not word.is_empty()).join(" ")
}

// A saved name keeps what this drops, since some scripts and emoji are shaped by it.
fn visible_part(name: Str) -> Text {
  tidy(unicode.split_where(tidy(name), unicode.is_default_ignorable).join(""))
}

// These can reverse the rest of a sentence that has the name in it.
fn steers_text(c: Char) -> Bool {
  c is '\u{61c}' | '\u{200e}' | '\u{200f}' | '\u{202a}'..='\u{202e}' | '\u{2066}'..='\u{2069}'
}

// The last are Braille's blank and Hangul's fillers, which look like spaces.
fn is_gap(c: Char) -> Bool {
  c.is_space() or unicode.category(c) is :control or c is '\u{2800}' | '\u{3164}' | '\u{ffa0}'
}

expect tidy("  North   East ") == "North East"
expect first_repeat(["Évry", "Ayr", " éVRY"]) == " éVRY"
expect first_repeat(["Évry", "Evry"]) is none
expect not are_alike("\u{410}yr", "Ayr")  // The first has a Cyrillic A.

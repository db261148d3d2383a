// Names that people type.
import unicode

// A page shows a run of spaces as one, so names that differ only in their spaces would look alike.
pub fn tidy(name: Str) -> Text { unicode.trim(name).words().list().join(" ") }

pub fn are_alike(a: Str, b: Str) -> Bool { unicode.name_key(tidy(a)) == unicode.name_key(tidy(b)) }

pub fn first_repeat(names: [Text]) -> Text? {
  for at, name in names {
    if names[..at].any(earlier => are_alike(earlier, name)) { return name }
  }

  none
}

expect tidy("  North   East ") == "North East"
expect first_repeat(["Évry", "Ayr", " éVRY"]) == " éVRY"
expect first_repeat(["Évry", "Evry"]) is none

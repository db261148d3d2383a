import ../share/choices { Name }

test "a name is still valid once it has been tidied" (name: Name) {
  expect Name.of(tidy(name)) is not none
}

test "so is one that's just a control character" {
  text = "{Char(u8(each(0..=160)))}"
  expect text.is_blank() == tidy(text).is_blank()
}

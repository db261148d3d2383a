// A tournament as it's saved. It's small, so it's one row, and a rule can see all of it at once.

pub const max_teams = 16

// A form shows the message that follows each `where`.
pub type Title = Text
  where not it.is_blank() and it.char_count() <= 80, "Enter a name of up to 80 characters."

pub type Notice = Text where it.char_count() <= 160, "Keep this to 160 characters."
pub type Count = Int where 2 <= it <= 8, "Choose a number from 2 to 8."

// A group has one team from each pot, so `pot_count` is also the size of a group.
pub data Details { title: Title, notice: Notice = "", group_count: Count = 4, pot_count: Count = 4 }

pub fn Details.places(self) -> Int { @group_count * @pot_count }

pub data Tournament { details: Details }

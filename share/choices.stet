// What people choose in the forms.

pub const max_teams = 16

// A form shows the message that follows each `where`.
pub type Title = Text
  where not it.is_blank() and it.char_count() <= 80, "Enter a name of up to 80 characters."

pub type Name = Text
  where not it.is_blank() and it.char_count() <= 40, "Enter a name of up to 40 characters."

pub type Notice = Text where it.char_count() <= 160, "Keep this to 160 characters."
pub type Count = Int where 2 <= it <= 8, "Choose a number from 2 to 8."
pub type Limit = Int where 1 <= it <= 8, "Choose a limit from 1 to 8."

// Groups are numbered from 0.
pub type Group = Int where 0 <= it < 8

// With fewer, a group that has a bye would have only one team.
pub const min_pots_for_byes = 3

// At most `limit` of a region's teams may share a group.
pub data Region { key id: Int, name: Name, limit: Limit = 1 }

// What officials decide. A group has one team from each pot, except that those in `byes` have none
// from the last.
pub data Details {
  title: Title,
  notice: Notice = "",
  group_count: Count = 4,
  pot_count: Count = 4,
  regions: List<Region>,
  byes: List<Group> = [],
}

pub fn Details.places(self) -> Int { @group_count * @pot_count - @byes.size }

// A draw only begins once every place is taken, so it has a ball for each.
pub fn Details.is_complete_after(self, ball_count: Int) -> Bool { ball_count == @places() }

pub fn Details.has_bye(self, group: Int, pot: Int) -> Bool {
  pot == @pot_count - 1 and @byes.any(other => other == group)
}

// How many teams the pot takes.
pub fn Details.places_in(self, pot: Int) -> Int {
  if pot == @pot_count - 1 { @group_count - @byes.size } else { @group_count }
}

pub fn Details.format(self) -> Text {
  if @byes.is_empty() { return "{@group_count} groups of {@pot_count}" }
  "{@group_count} groups of {@pot_count - 1} or {@pot_count}"
}

pub fn Details.has_valid_byes(self) -> Bool {
  @byes.all(group => group < @group_count and @byes.count(other => other == group) == 1)
    and @byes.size < @group_count
    and (@byes.is_empty() or @pot_count >= min_pots_for_byes)
}

pub fn Details.region(self, id: Int) -> read Region? {
  @regions.first_where(region => region.id == id)
}

// What a secretary decides.
pub data Entry { name: Name, region_id: Int }

// What people choose in the forms.

pub const max_teams = 16

// A form shows the message that follows each `where`.
pub type Title = Text
  where not it.is_blank() and it.char_count() <= 80, "Enter a name of up to 80 characters."

pub type Name = Text
  where not it.is_blank() and it.char_count() <= 40, "Enter a name of up to 40 characters."

pub type Notice = Text where it.char_count() <= 160, "Keep this to 160 characters."
pub type Count = Int where 2 <= it <= 8, "Choose a number from 2 to 8."
pub type Limit = Int where 1 <= it <= 8, "Choose a limit from 1 to 8."

// At most `limit` of a region's teams may share a group.
pub data Region { key id: Int, name: Name, limit: Limit = 1 }

// What officials decide. A group has one team from each pot, so `pot_count` is also its size.
pub data Details {
  title: Title,
  notice: Notice = "",
  group_count: Count = 4,
  pot_count: Count = 4,
  regions: List<Region>,
}

pub fn Details.places(self) -> Int { @group_count * @pot_count }

pub fn Details.region(self, id: Int) -> read Region? {
  @regions.first_where(region => region.id == id)
}

// What a secretary decides.
pub data Entry { name: Name, region_id: Int }

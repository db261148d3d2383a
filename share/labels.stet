// What people call the groups and pots, which the code numbers from 0.

pub fn group_letter(group: Int) -> Text { "ABCDEFGH"[group..group + 1] }
pub fn group_name(group: Int) -> Text { "Group {group_letter(group)}" }
pub fn pot_name(pot: Int) -> Text { "Pot {pot + 1}" }

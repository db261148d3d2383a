// One official's ball can reach another's screen just as their finger comes down, and their press
// is then for the next ball. So a press that comes this close counts as made together with the
// first.
pub const together_within = 3s

pub const too_late = "Another press got there first, so yours drew nothing."

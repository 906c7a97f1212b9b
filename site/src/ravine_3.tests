// These are ravine 3's cards, in order. Its gap is 8 feet.
pub const a = "There are more crows than trees."
pub const b = "There are more clouds than sheep."
pub const c = "There are exactly 3 sheep."
pub const d = "The crows and trees are equal in number."
pub const e = "There is exactly 1 cloud."

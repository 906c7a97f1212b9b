// Where things stand on the stage, in the units of its picture.
import ../statement { Feet }

pub const width = 1000
pub const height = 540

// The nose begins directly above the near edge, so its tip can be read against the ruler.
pub const near_edge = 250
pub const ground = 385
pub const nose_level = 265

const widest_gap = 490
const longest_foot = 60

// A wide ravine is drawn at a smaller scale, to leave room on the far bank.
pub fn foot(span: Feet) -> Int { min(widest_gap / max(span, 1), longest_foot) }

pub fn gap(span: Feet) -> Int { span * foot(span) }

pub fn far_edge(span: Feet) -> Int { near_edge + gap(span) }

// What a ravine goes by, in an address, on the page and in storage.

pub const high_road_length = 30

// The numbers that an address can give. The page goes to no other.
pub type RavineNumber = Int where 1 <= it < Int.max_value()
pub type HighNumber = Int where 1 <= it <= high_road_length

// The story and the open road share one run of numbers, and the High Road has its own.
pub type RavineId = numbered(RavineNumber) | high(HighNumber)

pub fn RavineId.number(self) -> Int {
  match self {
    :numbered(number) => number
    :high(number) => number
  }
}

// Such as "7" or "H7".
pub fn RavineId.label(self) -> Text {
  match self {
    :numbered(number) => "{number}"
    :high(number) => "H{number}"
  }
}

pub fn RavineId.parse(text: Str) -> RavineId? {
  // A High Road ravine has just one spelling.
  claim if result is some(:high(number)) { text == "H{number}" }

  digits = text.strip_prefix("H") else return :numbered(try RavineNumber.of(try text.to_int()))
  id = RavineId.high(try HighNumber.of(try digits.to_int()))
  if id.label() == text { id } else { none }
}

// A link leads back to its ravine, and no two ravines share a label, or so a kept attempt.
pub proof fn label_names_one_ravine(id: RavineId, other: RavineId) {
  claim RavineId.parse(id.label()) == id
  claim if id != other { id.label() != other.label() }
}

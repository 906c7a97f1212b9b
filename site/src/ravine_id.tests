test RavineId.parse {
  "7"   => :numbered(7)
  "07"  => :numbered(7)
  "H1"  => :high(1)
  "H30" => :high(30)
}

test "other spellings name no ravine" {
  expect RavineId.parse(
    each("h7", "H07", "H+7", "H-7", "H 7", "H7 ", "HH7", "7H", "H0", "H31", "H", "")
  ) is none
}

fn complaint(text: Str) -> Text {
  _ = read_part(text) catch mistake { return "{mistake.line else 0}: {mistake.message}" }
  "accepted"
}

test "a block has a size and a corner" {
  cuboid = Cuboid {
    x: Interval { low: -1, high: 3 },
    y: Interval { low: 0, high: 5 },
    z: Interval { low: 2, high: 8 },
  }

  expect read_part("add 4 5 6 at -1 0 2\ncut 4 5 6 at -1 0 2").blocks
    == [Block { action: :add, cuboid }, Block { action: :cut, cuboid }]
}

test "comments, blank lines and an editor's habits are ignored" {
  expect read_part("\u{feff}# base\r\n\r\n\tadd  1 2 3 at 0 0 0 # plate\r\n")
    == read_part("add 1 2 3 at 0 0 0")
}

test "a mistake names its line" {
  expect complaint("\nadd 1 2 at 0 0 0") == "2: expected 'add WIDTH DEPTH HEIGHT at X Y Z'"
  expect complaint("cut 1 2 3 at 0 0 0 0") == "1: expected 'cut WIDTH DEPTH HEIGHT at X Y Z'"
  expect complaint("weld") == "1: 'weld' isn't add or cut"
}

test "a size is a positive whole number" {
  size = each("0", "-1", "2.5", "1000001", "99999999999999999999", "ten")
  expect complaint("add 1 {size} 1 at 0 0 0")
    == "1: '{size}' isn't a whole number from 1 to 1000000"
}

test "a position is a whole number" {
  expect complaint("add 1000000 1 1 at 1000000 -1000000 0") == "accepted"
  expect complaint("add 1 1 1 at 0 0 -1000001")
    == "1: '-1000001' isn't a whole number from -1000000 to 1000000"
}

fn complaint(text: Str) -> Text {
  _ = read_part(text) catch mistake { return "{mistake.line else 0}: {mistake.message}" }
  "accepted"
}

test "a block has a size and a corner" {
  cuboid = Cuboid {
    x: Interval { low: -1, high: 3 },
    y: Interval { low: 0, high: 5 },
    z: Interval { low: 2, high: 8 },
  }

  expect read_part("add 4 5 6 at -1 0 2\ncut 4 5 6 at -1 0 2").blocks
    == [Block { line: 1, action: :add, cuboid }, Block { line: 2, action: :cut, cuboid }]
}

test "comments, blank lines and an editor's habits are ignored" {
  expect read_part("\u{feff}# base\r\n\r\n\tadd  1 2 3 at 0 0 0 # plate\r\n")
    == read_part("\n\nadd 1 2 3 at 0 0 0")
}

test "a mistake names its line" {
  expect complaint("\nadd 1 2 at 0 0 0") == "2: expected 'add WIDTH DEPTH HEIGHT at X Y Z'"
  expect complaint("cut 1 2 3 at 0 0 0 0") == "1: expected 'cut WIDTH DEPTH HEIGHT at X Y Z'"
  expect complaint("weld")
    == "1: 'weld' isn't add, cut, drill, units, title, material, author, date or number"
}

test "a size is a positive whole number" {
  size = each("0", "-1", "2.5", "1000001", "99999999999999999999", "ten")
  expect complaint("add 1 {size} 1 at 0 0 0")
    == "1: '{size}' isn't a whole number from 1 to 1000000"
}

test "a position is a whole number" {
  expect complaint("add 1000000 1 1 at 1000000 -1000000 0") == "accepted"
  expect complaint("add 1 1 1 at 0 0 -1000001")
    == "1: '-1000001' isn't a whole number from -1000000 to 1000000"
}

test "a hole is blind or goes through" {
  expect read_part("drill 8 from top at 1 -2 through\ndrill 5 from left at 3 4 depth 6").drills == [
    Drill { line: 1, diameter: 8, side: :top, at: (1, -2), depth: none },
    Drill { line: 2, diameter: 5, side: :left, at: (3, 4), depth: 6 },
  ]

  expect complaint("drill 8 from top at 1 2").starts_with("1: expected 'drill DIAMETER")
  expect complaint("drill 8 from above at 1 2 through").starts_with("1: 'above' isn't top,")
  expect complaint("drill 8 from top at 1 2 depth 0").starts_with("1: '0' isn't a whole number")
}

test "the title block's fields are the rest of their lines" {
  part = read_part("title  Bracket #2\tleft\nunits thou # fine work\nauthor Zoë")
  expect part.fields
    == Map.of_pairs([(Field.title, Text("Bracket #2 left")), (Field.author, Text("Zoë"))])
  expect part.unit == :thou
  expect complaint("units mm\nunits inch") == "2: 'units' was given already"
  expect complaint("units feet") == "1: expected 'units mm', 'units inch' or 'units thou'"
  expect complaint(each("title a\u{1}", "title \u{ffff}"))
    == "1: the title has a character that can't be printed"
}

test "a comment or a title ends at a carriage return" {
  part = read_part("add 9 9 9 at 0 0 0 # base\rtitle Stop\rdrill 2 from top at 4 4 through\r")
  expect part.drills.size == 1 and part.fields.get(:title) == "Stop"
}

// What Unicode counts as the end of a line.
table Ending          | text: Str {
  lf                  | "\n"
  cr_lf               | "\r\n"
  cr                  | "\r"
  vertical_tab        | "\u{b}"
  form_feed           | "\u{c}"
  next_line           | "\u{85}"
  line_separator      | "\u{2028}"
  paragraph_separator | "\u{2029}"
}

test "each statement is read, with its own line number, however the lines end" (
  endings: List<(Ending, Bool)>,
) {
  var text = "title Stop", expected = List<Int>()
  for i, (ending, is_drill) in endings {
    text.add(ending.text)
    text.add(if is_drill { "drill 1 from top at 0 0 through # hole" } else { "# note" })
    if is_drill { expected.push(i + 2) }
  }

  part = read_part(text)
  expect part.fields.get(:title) == "Stop"
  expect part.drills.map(drill => drill.line) == expected
}

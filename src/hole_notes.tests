import ./drawing { Drawing }
import ./reader { read_part }

fn notes(text: Str) -> List<List<Text>> {
  drawing = Drawing(read_part(text))
  note_columns(drawing.holes, drawing.bounds, :a4).map(rows => rows.map(spell))
}

fn spell(row: NoteRow) -> Text {
  match row {
    :note(text) => text
    :position(tag, (x, y, z)) => "{tag} {x} {y} {z}"
  }
}

test "like holes share a note, and positions are from the finished part's corner" {
  part = """
    add 60 40 20 at -10 100 5
    cut 4 40 20 at -10 100 5
    drill 4 from top at 0 110 through
    drill 9 from top at 0 110 depth 3
    drill 4 from top at 40 130 depth 99
    drill 5 from back at 20 15 depth 7
    drill 5 from left at 120 11 depth 7
    """
  expect notes(part) == [
    [
      "2× Ø4 THRU, FROM TOP",
      "H1 6 10 20",
      "H2 46 30 20",
      "Ø9 DEEP 3, FROM TOP",
      "H1 6 10 20",
      "Ø5 DEEP 7, FROM BACK",
      "H3 26 40 10",
      "Ø5 DEEP 7, FROM LEFT",
      "H4 0 20 6",
    ],
  ]
}

test "a hole that breaks out of a side may have a position below 0" {
  expect notes("add 40 10 10 at 0 0 0\ndrill 6 from top at 20 -1 depth 4")
    == [["Ø6 DEEP 4, FROM TOP", "H1 20 -1 10"]]
}

test "a part with no holes has no notes" { expect notes("add 1 1 1 at 0 0 0").is_empty() }

test "a long list loses no hole, and each column starts with a note" {
  count = each(17..45)
  drills = List.filled_by(
    count,
    i => "drill 2 from top at {3 * i + 2} 5 {if i < 18 { "through" } else { "depth 1" }}\n",
  )
  columns = notes("add 200 10 5 at 0 0 0\n" + drills.join(""))
  expect columns.all(
    rows => rows.size <= 20 and rows[0].contains("Ø") and rows[rows.size - 1].starts_with("H")
  )
  expect columns.join([]).filter(row => row.starts_with("H"))
    == List.filled_by(count, i => "H{i + 1} {3 * i + 2} 5 5")
}

// Reads a part's description, which has one statement on each line.
import ./part {
  Action, Block, Coordinate, Cuboid, Drill, DrillSide, Field, Interval, Length, Part, Unit,
  max_number,
}

// Something that the inventor has to put right. `line` is none if no one line is to blame.
pub data Mistake { line: Int?, message: Text }

pub fn read_part(text: Str) -> Part {
  var part = Part {}, given = Set<Text>()
  for index, line in with_line_feeds(text.trim_prefix("\u{feff}")).lines() {
    Statement { line: index + 1, text: line.trim() }.apply(edit part, edit given)
  }

  part
}

// A comment runs to the end of its line, so an ending that's missed would hide a statement.
fn with_line_feeds(text: Str) -> Text {
  var unified = text.replace("\r\n", "\n")
  for ending in ["\r", "\u{b}", "\u{c}", "\u{85}", "\u{2028}", "\u{2029}"] {
    unified = unified.replace(ending, "\n")
  }

  unified
}

type Statement { line: Int, text: Str }

// `given` holds the keywords so far that may only be used once.
fn Statement.apply(self, edit part: Part, edit given: Set<Text>) {
  words = @text.cut('#').0.words().list()
  keyword = words.first() else return
  match keyword {
    "add" => part.blocks.push(@block(:add, words))
    "cut" => part.blocks.push(@block(:cut, words))
    "drill" => part.drills.push(@drill(words))
    else => {
      if given.has(keyword) { fail @mistake("'{keyword}' was given already") }
      given.add(keyword)
      if keyword == "units" {
        part.unit = @unit(words)
      } else {
        part.fields[@field(keyword)] = @lettering(keyword)
      }
    }
  }
}

fn Statement.unit(self, words: [Str]) -> Unit {
  if words is [_, name] and Unit.from_name(name) is some(unit) { return unit }
  fail @mistake("expected 'units mm', 'units inch' or 'units thou'")
}

fn Statement.field(self, keyword: Str) -> Field {
  Field.from_name(keyword) else fail @mistake(
    "'{keyword}' isn't add, cut, drill, units, title, material, author, date or number"
  )
}

// This is the rest of the line. It has no comment, so that a title can be "Bracket #2".
fn Statement.lettering(self, keyword: Str) -> Text {
  words = @text.trim_prefix(keyword).words().list().join(" ")
  if words.char_list().any(c => c.is_unsafe_to_print() or Int(c) is 0xfffe | 0xffff) {
    fail @mistake("the {keyword} has a character that can't be printed")
  }

  words
}

fn Statement.block(self, action: Action, words: [Str]) -> Block {
  [_, width, depth, height, "at", x, y, z] =
    words else fail @mistake("expected '{action.name} WIDTH DEPTH HEIGHT at X Y Z'")
  cuboid = Cuboid { x: @interval(x, width), y: @interval(y, depth), z: @interval(z, height) }
  Block { line: @line, action, cuboid }
}

fn Statement.drill(self, words: [Str]) -> Drill {
  depth: Length? = match words {
    [_, _, "from", _, "at", _, _, "through"] => none
    [_, _, "from", _, "at", _, _, "depth", word] => @length(word)
    else => fail @mistake("expected 'drill DIAMETER from SIDE at A B', then 'through' or 'depth N'")
  }

  side = DrillSide.from_name(words[3])
    else fail @mistake("'{words[3]}' isn't top, bottom, front, back, right or left")
  at = (@coordinate(words[5]), @coordinate(words[6]))
  Drill { line: @line, diameter: @length(words[1]), side, at, depth }
}

fn Statement.interval(self, start: Str, length: Str) -> Interval {
  low = @coordinate(start)
  Interval { low, high: low + @length(length) }
}

fn Statement.length(self, word: Str) -> Length {
  if word.to_int() is some(number) and Length.of(number) is some(length) { return length }
  fail @mistake("'{word}' isn't a whole number from 1 to {max_number}")
}

fn Statement.coordinate(self, word: Str) -> Coordinate {
  if word.to_int() is some(number) and Coordinate.of(number) is some(coordinate) {
    return coordinate
  }

  fail @mistake("'{word}' isn't a whole number from -{max_number} to {max_number}")
}

fn Statement.mistake(self, message: Str) -> Mistake { Mistake { line: @line, message } }

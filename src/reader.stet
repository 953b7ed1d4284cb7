// Reads a part's description, which has one statement on each line.
import ./part { Action, Block, Coordinate, Cuboid, Drill, Face, Interval, Length, Part, max_number }

// Something that the inventor has to put right. `line` is none if no one line is to blame.
pub data Mistake { line: Int?, message: Text }

pub fn read_part(text: Str) -> Part {
  var part = Part {}
  for index, line in text.trim_prefix("\u{feff}").lines() {
    Statement { line: index + 1, text: line.trim() }.apply(edit part)
  }

  part
}

type Statement { line: Int, text: Str }

fn Statement.apply(self, edit part: Part) {
  words = @text.cut('#').0.words().list()
  keyword = words.first() else return
  match keyword {
    "add" => part.blocks.push(@block(:add, words))
    "cut" => part.blocks.push(@block(:cut, words))
    "drill" => part.drills.push(@drill(words))
    else => fail @mistake("'{keyword}' isn't add, cut or drill")
  }
}

fn Statement.block(self, action: Action, words: [Str]) -> Block {
  [_, width, depth, height, "at", x, y, z] =
    words else fail @mistake("expected '{action.name} WIDTH DEPTH HEIGHT at X Y Z'")
  cuboid = Cuboid { x: @interval(x, width), y: @interval(y, depth), z: @interval(z, height) }
  Block { action, cuboid }
}

fn Statement.drill(self, words: [Str]) -> Drill {
  depth: Length? = match words {
    [_, _, "from", _, "at", _, _, "through"] => none
    [_, _, "from", _, "at", _, _, "depth", word] => @length(word)
    else => fail @mistake("expected 'drill DIAMETER from SIDE at A B', then 'through' or 'depth N'")
  }

  face = Face.from_name(words[3])
    else fail @mistake("'{words[3]}' isn't top, bottom, front, back, right or left")
  at = (@coordinate(words[5]), @coordinate(words[6]))
  Drill { line: @line, diameter: @length(words[1]), face, at, depth }
}

fn Statement.interval(self, start: Str, length: Str) -> Interval {
  low = @coordinate(start)
  Interval { low, high: low + @length(length) }
}

fn Statement.length(self, word: Str) -> Length {
  if word.to_int() is some(number) and Length.of(number) is some(length) { return length }
  fail @mistake("'{word}' isn't a whole number from 1 to {max_number}")
}

fn Statement.coordinate(self, word: Str) -> Coordinate {
  if word.to_int() is some(number) and Coordinate.of(number) is some(coordinate) {
    return coordinate
  }

  fail @mistake("'{word}' isn't a whole number from -{max_number} to {max_number}")
}

fn Statement.mistake(self, message: Str) -> Mistake { Mistake { line: @line, message } }

// These tests run the real main on a simulated machine.
import server/scenarios { CommandResult, read_file, run_command, write_file }
import ./example_parts { enclosure }

const plate = "add 60 40 10 at 0 0 0\ncut 20 20 5 at 20 10 5\n"

fn with_tool(scene: fn()) {
  scenarios.run(main, autostart: false, files: [("plate", plate)], scene)
}

fn refusal(exit_code: u8, message: Str) -> CommandResult {
  CommandResult { exit_code, stderr: "three-view: {message}\n" }
}

test "the same drawing is printed or saved" with scenarios {
  with_tool(() => {
    svg = draw_sheet(plate, :a3, none)
    expect svg.starts_with("<svg xmlns=\"http://www.w3.org/2000/svg\" width=\"420mm\"")
    expect run_command("plate") == CommandResult { stdout: svg }
    expect run_command("", input: plate) == CommandResult { stdout: svg }
    expect run_command("plate -o plate.svg") == CommandResult {}
    expect read_file("plate.svg") == svg
  })
}

test "the paper and the scale can be chosen" with scenarios {
  with_tool(() => {
    expect run_command("plate --paper a4 --scale 1:2").stdout
      == draw_sheet(plate, :a4, Scale { paper: 1, model: 2 })
    expect run_command("plate --scale 9:1")
      == refusal(1, "the views don't fit on A3 at 9:1, but do at 3:2")
    expect run_command("plate --scale big").exit_code == 2
  })
}

test "a mistake is reported, and leaves the last drawing alone" with scenarios {
  with_tool(() => {
    write_file("old.svg", "old")
    expect run_command("-o old.svg", input: "\nadd 1 1 0 at 0 0 0")
      == refusal(1, "line 2: '0' isn't a whole number from 1 to 1000000")
    expect run_command("-o old.svg") == refusal(1, "there's no material to draw")
    expect read_file("old.svg") == "old"
  })
}

test "trouble with files has its own exit codes" with scenarios {
  with_tool(() => {
    write_file("binary", [u8(255)])
    expect run_command("x") == refusal(2, "\"x\": no such file or folder")
    expect run_command("binary") == refusal(2, "the description isn't UTF-8 text")
    expect run_command("plate -o ./plate")
      == refusal(2, "the drawing would overwrite the part's description")
    expect run_command("plate -o missing/plate.svg").exit_code == 3
    expect read_file("plate") == plate
  })
}

test "a description that's read from standard input isn't overwritten" with scenarios {
  with_tool(() => {
    expect run_command("-o plate", input: plate)
      == refusal(2, "the drawing would overwrite the part's description")
    expect read_file("plate") == plate
  })
}

// Nothing is printed, and nothing is saved.
fn expect_refusal(description: Str, message: Str) {
  write_file("old.svg", "old")
  expect run_command("", input: description) == refusal(1, message)
  expect run_command("-o old.svg", input: description) == refusal(1, message)
  expect read_file("old.svg") == "old"
}

fn expect_drawing(description: Str) {
  write_file("p.part", description)
  expect run_command("p.part -o p.svg") == CommandResult {}
  expect read_file("p.svg") == draw_sheet(description, :a3, none)
}

const slab = "add 80 40 10 at 0 0 0\n"

test "a cut that removes nothing is refused" with scenarios {
  with_tool(() => {
    // These touch a face, an edge and a corner, and the last one misses.
    for place in ["25 10 10", "80 10 10", "80 40 10", "25 10 11"] {
      expect_refusal(slab + "cut 30 20 4 at {place}\n", "line 2: this cut removes nothing")
    }

    expect_refusal("cut 30 20 4 at 25 10 6\n" + slab, "line 1: this cut removes nothing")
  })
}

test "the first such cut comes after a badly written line, and before a hole" with scenarios {
  part = """
    add 80 40 10 at 0 0 0
    drill 5 from top at 200 200 through
    cut 20 20 4 at 10 10 6
    cut 20 20 4 at 30 10 6
    cut 10 10 9 at 25 15 6
    cut 5 5 5 at 90 0 0
    """
  with_tool(() => {
    expect_refusal(part, "line 5: this cut removes nothing")
    expect_refusal(part + "\ncut 1", "line 7: expected 'cut WIDTH DEPTH HEIGHT at X Y Z'")
    expect_refusal(slab + "cut 99 99 99 at 0 0 0\n".repeat(2), "line 3: this cut removes nothing")
  })
}

test "a cut that removes anything is drawn, whatever comes after it" with scenarios {
  part = """
    add 80 40 10 at 0 0 0
    cut 50 50 50 at 79 39 9
    add 1 1 1 at 79 39 9
    add 5 5 5 at 0 0 0
    cut 2 2 2 at 19 19 8
    drill 10 from top at 20 20 through
    """
  with_tool(() => {
    expect_drawing(part)
    expect_drawing(slab + "cut 2 2 2 at 9 9 8\ncut 8 8 4 at 6 6 6\n")
  })
}

const bar = "add 40 10 10 at 0 0 0\n"
const faced_bar = bar + "drill 20 from left at 5 5 depth 4\n"

// This leaves the bar running from 12 to 40.
const scoop = "drill 26 from top at 0 5 through\n"

fn outside(line: Int, verb: Str, low: Int) -> Text {
  "line {line}: this hole {verb} outside the finished part, which runs from {low} to 40 in X, so the blocks should be trimmed to the finished size"
}

test "a hole that starts or ends outside the finished part is refused" with scenarios {
  with_tool(() => {
    expect_refusal(faced_bar + "drill 4 from left at 5 5 depth 10\n", outside(2, "starts", 4))
    expect_refusal(bar + scoop + "drill 4 from left at 5 5 depth 20\n", outside(3, "starts", 12))
    expect_refusal(bar + scoop + "drill 4 from left at 5 5 through\n", outside(3, "starts", 12))
    expect_refusal(bar + scoop + "drill 4 from right at 5 5 depth 35\n", outside(3, "ends", 12))
    expect_refusal(bar + scoop + "drill 4 from right at 5 5 depth 29\n", outside(3, "ends", 12))
  })
}

test "a hole may reach an end of the finished part, or go through it" with scenarios {
  with_tool(() => {
    expect_drawing(bar + scoop + "drill 4 from right at 5 5 through\n")
    expect_drawing(bar + scoop + "drill 4 from right at 5 5 depth 40\n")
    expect_drawing(bar + scoop + "drill 4 from right at 5 5 depth 28\n")
    expect_drawing("add 28 10 10 at 12 0 0\n" + scoop + "drill 4 from left at 5 5 depth 8\n")
  })
}

test "such a hole comes after the description's other mistakes, and before the scale"
    with scenarios {
  with_tool(() => {
    expect_refusal(
      faced_bar + "drill 1 from top at 99 0 through\n",
      "line 3: this hole misses the part",
    )
    expect_refusal(
      faced_bar + "drill 1 from left at 5 5 depth 1\n",
      "line 3: this hole removes nothing, as it's inside the one on line 2",
    )
    expect_refusal(
      faced_bar + "drill 200 from front at 20 105 through\n",
      "drilling leaves the part running from 0 to 7.0204 in Z, so it has no whole-number size",
    )
    expect run_command("--scale 99:1", input: faced_bar) == refusal(1, outside(2, "starts", 4))
  })
}

test "the levels are printed or saved, but never over the description" with scenarios {
  list = "X: 0 3 11 50 64 109 117 120\nY: 0 3 11 69 77 80\nZ: 0 3 10 18 40\n"
  with_tool(() => {
    write_file("p.part", enclosure)
    expect run_command("p.part --levels") == CommandResult { stdout: list }
    expect run_command("p.part --levels -o p.txt") == CommandResult {}
    expect read_file("p.txt") == list
    expect run_command("p.part --levels -o p.part")
      == refusal(2, "the drawing would overwrite the part's description")
    expect read_file("p.part") == enclosure
  })
}

test "the paper and the scale make no difference to the levels" with scenarios {
  part = """
    add 30 40 10 at -20 5 100
    add 50 40 10 at 10 5 100
    cut 10 10 4 at 0 15 106
    add 10 10 4 at 0 15 106
    cut 50 90 50 at 45 -10 107
    add 5 5 5 at 20 20 101
    """
  with_tool(() => {
    expect run_command("--levels --paper a4 --scale 50:1", input: part)
      == CommandResult { stdout: "X: 0 65 80\nY: 0 40\nZ: 0 7 10\n" }
  })
}

test "a face that's partly left is a level, and one that's drilled away isn't" with scenarios {
  part = """
    add 70 50 8 at 0 0 0
    cut 14 8 8 at 12 11 0
    drill 8 from top at 12 15 through
    drill 8 from top at 26 15 through
    cut 14 8 8 at 42 31 0
    drill 7 from top at 42 35 through
    drill 8 from top at 56 35 through
    drill 6 from top at 60 10 depth 5
    """
  with_tool(() => {
    expect run_command("--levels", input: part)
      == CommandResult { stdout: "X: 0 42 70\nY: 0 11 19 31 39 50\nZ: 0 8\n" }
  })
}

test "holes may take a face away between them" with scenarios {
  part = """
    units thou
    add 4000 2000 1000 at 0 0 0
    cut 800 300 200 at 600 850 800
    drill 600 from top at 800 1000 through
    drill 600 from top at 1200 1000 through
    cut 500 400 250 at 3000 300 125
    """
  with_tool(() => {
    expect run_command("--levels", input: part)
      == CommandResult { stdout: "X: 0 3000 3500 4000\nY: 0 300 700 2000\nZ: 0 125 375 1000\n" }
  })
}

test "levels are measured from the finished part" with scenarios {
  part = """
    add 40 10 10 at 0 0 0
    cut 5 10 3 at 0 0 7
    cut 10 10 4 at 30 0 6
    drill 26 from top at 0 5 through
    """
  with_tool(() => {
    expect run_command("--levels", input: part)
      == CommandResult { stdout: "X: 0 18 28\nY: 0 10\nZ: 0 6 10\n" }
  })
}

test "a mistake gives no levels" with scenarios {
  part = """
    add 40 10 10 at 0 0 0
    cut 10 10 4 at 30 0 6
    drill 20 from left at 5 5 depth 4
    """
  with_tool(() => {
    expect run_command("--levels", input: part) == refusal(1, outside(3, "starts", 4))
    expect run_command("plate --levels --scale big").exit_code == 2
  })
}

const drilled_slab = slab + "drill 6 from top at 20 14 through\ndrill 6 from top at 60 14 through\n"

test "the cut's place is printed or saved, but never over the description" with scenarios {
  with_tool(() => {
    write_file("p.part", drilled_slab)
    expect run_command("p.part --section") == CommandResult { stdout: "CUT 14 FROM FRONT\n" }
    expect run_command("p.part --section -o p.txt") == CommandResult {}
    expect read_file("p.txt") == "CUT 14 FROM FRONT\n"
    expect run_command("p.part --section -o p.part")
      == refusal(2, "the drawing would overwrite the part's description")
    expect read_file("p.part") == drilled_slab
  })
}

fn expect_cut(description: Str, line: Str) {
  expect run_command("--section", input: description) == CommandResult { stdout: "{line}\n" }
}

test "the cut is measured from the finished part's left, front or bottom" with scenarios {
  with_tool(() => {
    expect_cut(
      "add 50 90 20 at -10 100 5\ndrill 8 from top at 5 120 through\ndrill 8 from top at 5 170 depth 10\n",
      "CUT 15 FROM LEFT",
    )
    expect_cut(
      "add 60 60 30 at 0 0 -12\ndrill 6 from left at 20 -4 through\ndrill 6 from front at 40 -4 depth 10\n",
      "CUT 8 FROM BOTTOM",
    )
    expect_cut(
      bar
        + scoop
        + "drill 2 from top at 30 3 through\ndrill 2 from top at 30 7 through\n"
        + "drill 1 from front at 30 5 through\n",
      "CUT 18 FROM LEFT",
    )
  })
}

test "a cut is at a whole number if that shows as much" with scenarios {
  with_tool(() => {
    expect_cut("add 80 25 11 at 0 0 0\n", "CUT 40 FROM LEFT")
    expect_cut(
      "add 120 60 10 at 0 0 0\ndrill 10 from top at 30 20 through\ndrill 6 from top at 90 25 through\n",
      "CUT 23 FROM FRONT",
    )
    expect_cut(
      "add 100 60 20 at 0 0 0\ncut 10 30 8 at 65 10 12\n"
        + "drill 10 from top at 70 40 through\ndrill 10 from top at 20 40 through\n",
      "CUT 37 FROM FRONT",
    )
  })
}

test "a cut between whole numbers gives the nearest two" with scenarios {
  with_tool(() => {
    expect_cut(
      "add 60 37 30 at 0 0 0\ncut 10 1 5 at 10 18 5\ncut 10 1 5 at 40 18 20\n",
      "CUT BETWEEN 18 AND 19 FROM FRONT",
    )
    expect_cut(
      "add 100 60 20 at 0 0 0\ndrill 12 from top at 30 28 through\ndrill 3 from top at 70 21 depth 8\n",
      "CUT BETWEEN 22 AND 23 FROM FRONT",
    )
    expect_cut(
      slab + "cut 5 1 5 at 10 7 2\ncut 5 1 2 at 30 7 8\n",
      "CUT BETWEEN 7 AND 8 FROM FRONT",
    )
    expect_cut(
      "add 9 9 9 at 0 999998 0\nadd 9 1 9 at 0 -999999 0\ncut 1 1 1 at 2 1000000 2\ncut 1 1 1 at 5 1000000 5\n",
      "CUT BETWEEN 1999999 AND 2000000 FROM FRONT",
    )
  })
}

test "the paper and the scale make no difference to the cut" with scenarios {
  part = """
    units inch
    add 20 12 3 at 0 0 0
    cut 20 2 3 at 0 0 0
    drill 2 from top at 5 5 through
    drill 2 from top at 15 5 depth 2
    """
  with_tool(() => {
    expect run_command("--section --paper a4 --scale 10:1", input: part)
      == CommandResult { stdout: "CUT 3 FROM FRONT\n" }
  })
}

test "the levels come before the cut, in whichever order they're asked for" with scenarios {
  with_tool(() => {
    for options in ["--section --levels", "--levels --section"] {
      expect run_command(options, input: "add 40 40 40 at 0 0 0\ncut 20 4 10 at 10 18 15\n")
        == CommandResult {
          stdout: "X: 0 10 30 40\nY: 0 18 22 40\nZ: 0 15 25 40\nCUT 20 FROM FRONT\n",
        }
    }
  })
}

test "a mistake gives no cut" with scenarios {
  with_tool(() => {
    expect run_command("--section", input: slab + "cut 10 10 5 at 20 10 10\n")
      == refusal(1, "line 2: this cut removes nothing")
  })
}

test "a tray with slots in its wall is one opening, so the cut goes through the row of pockets"
    with scenarios {
  tray = "add 120 80 30 at 0 0 0\ncut 110 30 25 at 5 5 5\n"
  pockets = [15, 50, 85].map(x => "cut 20 20 15 at {x} 50 0\n").join("")
  slots = [23, 58, 93].map(x => "cut 4 5 25 at {x} 0 5\n").join("")
  with_tool(() => {
    expect_cut(tray + pockets, "CUT 60 FROM FRONT")
    expect_cut(tray + pockets + slots, "CUT 60 FROM FRONT")
  })
}

test "a counterbore's area wins a tie for its hole" with scenarios {
  bored = "drill 6 from top at 30 15 through\ndrill 11 from top at 30 15 depth 4\n"
  with_tool(() => {
    expect_cut(
      "add 100 60 10 at 0 0 0\n" + bored + "drill 9 from top at 70 45 through\n",
      "CUT 15 FROM FRONT",
    )
  })
}

test "a hole's square has to be where the drill took material away" with scenarios {
  // At 22 the hole only nicks the pocket's wall, so that slice shows no more than the one at 20.
  part = """
    add 100 60 20 at 0 0 0
    cut 20 20 10 at 10 10 10
    cut 10 2 5 at 60 21 5
    drill 9 from top at 26 20 depth 5
    """
  with_tool(() => expect_cut(part, "CUT 20 FROM FRONT"))
}

test "a cut keeps off a level, even if that puts it between whole numbers" with scenarios {
  part = "add 100 60 20 at 0 0 0\ncut 2 2 2 at 10 4 2\ncut 2 2 2 at 30 4 9\ncut 1 55 1 at 99 5 19\n"
  list = "X: 0 10 12 30 32 99 100\nY: 0 4 5 6 60\nZ: 0 2 4 9 11 19 20\n"
  with_tool(() => {
    expect run_command("--levels --section", input: part)
      == CommandResult { stdout: list + "CUT BETWEEN 5 AND 6 FROM FRONT\n" }
  })
}

test "a refusal may have decimals" with scenarios {
  with_tool(() => {
    expect_refusal(
      "add 40 6 5 at 0 0 0\ndrill 8 from top at 40 3 through\n",
      "drilling leaves the part running from 0 to 37.3542 in X, so it has no whole-number size",
    )
  })
}

test "a hole that's inside a later one is the one that's refused" with scenarios {
  holes = "drill 4 from top at 31 20 depth 5\ndrill 10 from top at 30 20 through\n"
  with_tool(() => {
    expect_refusal(
      "add 60 40 20 at 0 0 0\n" + holes,
      "line 2: this hole removes nothing, as it's inside the one on line 3",
    )
  })
}

test "a scale that doesn't fit is refused with the largest that does on that paper" with scenarios {
  with_tool(() => {
    expect run_command("--paper a4 --scale 2:1", input: "add 100 60 20 at 0 0 0\n")
      == refusal(1, "the views don't fit on A4 at 2:1, but do at 1:2")
  })
}

test "a part may have mixed line endings, and be in separate pieces" with scenarios {
  part = "title Bracket #2\r\nadd 60 40 10 at 0 0 0 # base\radd 20 20 10 at 0 0 11\n"
  with_tool(() => {
    expect run_command("--levels", input: part)
      == CommandResult { stdout: "X: 0 20 60\nY: 0 20 40\nZ: 0 10 11 21\n" }
  })
}

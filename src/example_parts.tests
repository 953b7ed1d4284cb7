// The hand-written parts that several tests share.

// It has hidden lines, whole and partial circles, and seams both solid and dashed.
pub const fitting = """
  add 60 40 30 at -5 10 3
  cut 20 10 8 at 30 25 25
  drill 20 from top at 15 30 through
  drill 14 from left at 26 18 depth 40
  drill 12 from top at 48 12 through
  drill 10 from left at 11 10 through
  drill 6 from bottom at 45 42 depth 9
  """

// It has walls, a floor, bosses and a window.
pub const enclosure = """
  title Enclosure
  add 120 80 40 at 0 0 0
  cut 114 74 37 at 3 3 3
  add 8 8 37 at 3 3 3
  add 8 8 37 at 109 3 3
  add 8 8 37 at 3 69 3
  add 8 8 37 at 109 69 3
  drill 3 from top at 6 6 depth 10
  drill 3 from top at 114 6 depth 10
  drill 3 from top at 6 74 depth 10
  drill 3 from top at 114 74 depth 10
  drill 12 from left at 40 20 depth 3
  cut 14 3 8 at 50 0 10
  """

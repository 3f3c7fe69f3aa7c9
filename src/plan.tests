import ./pictures { plan_of, tables_of }

test "a number's positions avoid walls, pillars and other numbers" {
  plan = plan_of([
    "#...",
    ".4..",
    "..#.",
    ".2..",
  ])

  expect plan.positions_for(plan.clues[0]) == [Rect(1, 0, 2, 2), Rect(0, 1, 2, 2), Rect(0, 1, 4, 1)]
  expect plan.positions().size == 6
}

test "accepts an answer, and refuses each way of breaking the rules" {
  plan = plan_of(["2..", ".#3", ".3."])
  answer = [Rect(0, 0, 2, 1), Rect(2, 0, 1, 3)]
  expect not plan.is_divided_by(answer)                                         // a gap
  expect not plan.is_divided_by(answer + [Rect(0, 2, 3, 1), Rect(0, 0, 1, 2)])  // overlaps

  ring = plan_of(["2.2", ".#.", "2.2"])
  expect ring.is_divided_by(tables_of(["aab", "d#b", "dcc"]))
  expect not ring.is_divided_by(tables_of(["aab", "d#b", "dcc"]) + [Rect(0, 0, 2, 1)])  // a repeat
  expect not plan_of(["3.", "2."]).is_divided_by(tables_of(["aa", "bb"]))  // a wrong area
  expect not plan_of(["44", ".."]).is_divided_by(tables_of(["aa", "aa"]))  // two numbers
  expect not plan_of(["2.", ".."]).is_divided_by(tables_of(["aa", "bb"]))  // no number
  expect not plan_of(["3#."]).is_divided_by(tables_of(["aaa"]))  // a covered pillar
}

test "a blank's positions have any area, and avoid walls, pillars, numbers and other blanks" {
  plan = plan_of([
    "#.?",
    ".?#",
    "2..",
  ])

  expect Set.of(plan.positions_for_blank(plan.blanks[1])) == Set.of([
    Rect(1, 1, 1, 1),
    Rect(0, 1, 2, 1),
    Rect(1, 0, 1, 2),
    Rect(1, 1, 1, 2),
    Rect(1, 0, 1, 3),
  ])
}

test "a table holds a blank in place of a number, and not as well as one" {
  expect plan_of(["?..", "3.."]).is_divided_by(tables_of(["aaa", "bbb"]))
  expect not plan_of(["?..", "6.."]).is_divided_by(tables_of(["aaa", "aaa"]))
  expect not plan_of(["?..", "?.."]).is_divided_by(tables_of(["aaa", "aaa"]))
}

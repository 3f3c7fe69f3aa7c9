fn sevens() -> Lesson { Lesson { times_tables: [7], up_to: 10 } }

test "a label names the times table first, whichever way the table lies" {
  expect sevens().multiplication_for(Rect(0, 0, 7, 4))
    == Multiplication { times_table: 7, multiplier: 4 }
  expect sevens().multiplication_for(Rect(2, 3, 4, 7))
    == Multiplication { times_table: 7, multiplier: 4 }
}

test "a times table runs from × 1 to its end" {
  expect sevens().allows(Rect(0, 0, 7, 1)) and sevens().allows(Rect(0, 0, 7, 10))
  expect not sevens().allows(Rect(0, 0, 7, 0)) and not sevens().allows(Rect(0, 0, 7, 11))
}

test "the right area in a shape from another times table isn't allowed" {
  expect not sevens().allows(Rect(0, 0, 14, 2))
}

test "a table serves both its sides' times tables, if they run far enough" {
  two_by_six = each(Rect(0, 0, 2, 6), Rect(3, 1, 6, 2))
  expect Lesson { times_tables: [2, 6], up_to: 6 }.missing_from([two_by_six]) == []
  expect Lesson { times_tables: [2, 6], up_to: 5 }.missing_from([two_by_six]) == [2]
  expect Lesson { times_tables: [2, 3, 4, 12], up_to: 12 }.missing_from([two_by_six]) == [3, 4, 12]
}

test "a times table that starts later has no table before its start" {
  later = Lesson { ..sevens(), from: 3 }
  expect later.allows(Rect(0, 0, 7, 3)) and later.allows(Rect(0, 0, 3, 7))
  expect not later.allows(Rect(0, 0, 7, 2)) and not later.allows(Rect(0, 0, 2, 7))
}

test "from × 3, a 2 by 6 table is 2 × 6, and serves the twos and not the sixes" {
  two_by_six = each(Rect(0, 0, 2, 6), Rect(3, 1, 6, 2))
  later = Lesson { times_tables: [2, 3, 4, 5, 6], from: 3, up_to: 12 }
  expect later.multiplication_for(two_by_six) == Multiplication { times_table: 2, multiplier: 6 }
  expect later.missing_from([two_by_six]) == [3, 4, 5, 6]
}

test "long runs of times tables are shortened" {
  expect Lesson { times_tables: [2, 3, 4, 5, 7, 9, 10], up_to: 12 }.runs("-")
    == ["2-5", "7", "9", "10"]
}

test "a fact is the shape of a table either way round, and not of another with its area" {
  expect Fact(8, 3) == Fact(3, 8)
  expect Fact(3, 8).is_shape_of(each(Rect(1, 2, 3, 8), Rect(1, 2, 8, 3)))
  expect not Fact(3, 8).is_shape_of(each(Rect(0, 0, 4, 6), Rect(0, 0, 3, 3), Rect(0, 0, 8, 8)))
}

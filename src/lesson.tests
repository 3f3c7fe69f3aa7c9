fn sevens() -> Lesson { Lesson { times_tables: [7], up_to: 10 } }

test "a label names the times table first, whichever way the table lies" {
  expect sevens().fact_for(Rect(0, 0, 7, 4)) == Fact { times_table: 7, multiplier: 4 }
  expect sevens().fact_for(Rect(2, 3, 4, 7)) == Fact { times_table: 7, multiplier: 4 }
}

test "a times table runs from × 1 to its end" {
  expect sevens().allows(Rect(0, 0, 7, 1)) and sevens().allows(Rect(0, 0, 7, 10))
  expect not sevens().allows(Rect(0, 0, 7, 0)) and not sevens().allows(Rect(0, 0, 7, 11))
}

test "the right area in a shape from another times table isn't allowed" {
  expect not sevens().allows(Rect(0, 0, 14, 2))
}

test "long runs of times tables are shortened" {
  expect Lesson { times_tables: [2, 3, 4, 5, 7, 9, 10], up_to: 12 }.runs("-")
    == ["2-5", "7", "9", "10"]
}

import ./brute_force
import ./pictures { plan_of, room_of, tables_of }

const hall: List<Str> = [
  "####aa####",
  "bbcccddeee",
  "bbcccddeee",
  "bbcccddfff",
  "ggggh#ifff",
  "gggghjifff",
  "kkllhjimmm",
  "kkllnnnmmm",
  "kkllnnnooo",
  "kkpppppooo",
]

test "one tiling can be numbered for every level, with one answer" {
  level = each(Level.all)
  tables = tables_of(hall)
  var rng = random.new(each(0..5))
  plan = number(room_of(hall), tables, level, edit rng) else panic("it can be numbered")
  expect grade.of(plan).level() == level
  expect brute_force.answers(plan).map(answer => Set.of(answer)) == [Set.of(tables)]
}

test "a second answer is removed by moving a number" {
  var plan = plan_of(["2.", ".2"]), rng = random.new(1)
  expect brute_force.answers(plan).size == 2
  expect remove_ambiguity(edit plan, tables_of(["aa", "bb"]), :easy, edit rng)
  expect brute_force.answers(plan) == [tables_of(["aa", "bb"])]
}

test "gives up on a level that the tiling can't reach" {
  var rng = random.new(1)
  expect number(room_of(["aabb"]), tables_of(["aabb"]), :hard, edit rng) is none
}

import ./brute_force
import ./lesson { Lesson }
import ./maker
import ./order { Order }
import ./sample

fn small_hall(seed: Int) -> Puzzle {
  lesson = Lesson { times_tables: [2, 3, 4], up_to: 5 }
  maker.make(Order { lesson, width: 8, height: 8, level: :medium, seed })
}

// Tries every way of adding to `blanks` from the numbers at `start` and after. A choice that's
// refused isn't added to, since more blanks never remove a doubt.
fn most_blanks(made: Puzzle, blanks: [Square], start: Int) -> Int {
  var most = blanks.size
  for number in start..made.plan.clues.size {
    more = blanks + [made.plan.clues[number].square]
    if made.with_blanks(more) is not none { most = max(most, most_blanks(made, more, number + 1)) }
  }

  most
}

test "finds blanks just when some choice of that many would do, and they leave one answer" {
  set_time_limit(120s)
  seed = each(0..=20)
  made = if seed == 0 { sample.made() } else { small_hall(seed) }
  most = most_blanks(made, [], 0)
  expect 0 < most < made.key.size

  for count in 0..=made.key.size + 1 {
    var rng = random.new(seed)
    chosen = choose(made, count, edit rng)
    expect (chosen is not none) == (count <= most)
    blanks = chosen else continue
    expect blanks.size == count and made.with_blanks(blanks) is not none
    expect brute_force.answers(made.plan.hiding(blanks)).map(answer => Set.of(answer))
      == [Set.of(made.key)]
  }
}

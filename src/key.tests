import random
import ./by_the_book
import ./lesson { Fact, Lesson }
import ./numbering
import ./read_back
import ./room { Room }
import ./sample

fn sample_key(seed: Int) -> Text { draw(sample.order(seed), sample.made()) }

test "tells the teacher what the hall has, how hard it is and which hall it is" {
  seed = each(0, 731, -5)
  svg = sample_key(seed)
  expect read_back.wording(svg) == [
    "Divide the Banquet Hall",
    "Times tables 2, 3 · ★★☆ medium",
    "ANSWER KEY",
    "This hall has 13 tables, 1 pillar, 3 alcoves and 2 pinwheels.",
    "It's medium, with 1 factor pair and 16 positions to eliminate.",
    "Red and orange tables interlock in a pinwheel, around a pillar or a yellow table.",
    "To make it again: -t 2,3 --up-to 5 -s 8x6 -l medium --seed {seed}",
    "Hall {seed} · answer key",
  ]
  expect svg.contains("<title>Divide the Banquet Hall: answer key for hall {seed}</title>")
}

test "lists the facts, says how they're marked, and gives them in the options" {
  lesson = Lesson { ..sample.order(1).lesson, facts: [Fact(1, 3), Fact(2, 2)] }
  made = Puzzle.checked(sample.made().plan, sample.made().key, lesson) else panic("it has both")
  plain = read_back.wording(sample_key(1))
  wording = read_back.wording(draw(Order { ..sample.order(1), lesson }, made))
  expect wording[..6] == plain[..6]
    and wording[6..] == [
      "Facts: 1 × 3, 2 × 2",
      "These have a ring and a heavy border.",
      "To make it again: -t 2,3 --up-to 5 --facts 1x3,2x2 -s 8x6 -l medium --seed 1",
      "Hall 1 · answer key",
    ]
}

test "blades are red and orange by turns, a hub is yellow, and no other table is warm" {
  cloths = read_back.elements(sample_key(1), "table")
  expect cloths.map(cloth => read_back.rect_of(cloth)) == sample.made().key
  hues = cloths.map(cloth => read_back.hue(cloth))
  expect hues[..4] == [:red, :orange, :red, :orange]
  expect hues[4..9] == [:yellow, :red, :orange, :red, :orange]
  expect hues[9..] == [:cool, :cool, :cool, :cool]
}

// A lattice of 3 by 3 tables, a few of them missing, with a pillar or a table between every four.
// Each is a blade of up to four pinwheels.
fn crowded_with_pinwheels(seed: Int) -> Puzzle? {
  var rng = random.new(seed), tables = List<Rect>()
  for Square { x, y } in Rect(0, 0, 4, 4).squares() {
    (left, top) = (3 * x + 2 * (3 - y), 2 * x + 3 * y)
    if rng.below(10) > 0 { tables.push(Rect(left, top, 3, 3)) }
    if x < 3 and y < 3 and rng.below(2) == 0 { tables.push(Rect(left + 1, top + 3, 2, 2)) }
  }

  plan = try numbering.number(Room(18, 18, tables), tables, :easy, edit rng)
  Puzzle.checked(plan, tables, sample.order(seed).lesson)
}

test "counts the pinwheels that its colors show, however they overlap" {
  set_time_limit(120s)
  var with_shared_tables = 0
  for seed in 0..100 {
    svg = draw(sample.order(seed), crowded_with_pinwheels(seed) else continue)
    shown = by_the_book.pinwheels_on(svg)
    expect read_back.wording(svg)[3].ends_with(" and {shown.with_noun("pinwheel", "pinwheels")}.")

    blades = read_back.elements(svg, "table").count(cloth => read_back.hue(cloth) is :red | :orange)
    if 4 * shown > blades { with_shared_tables += 1 }
  }

  expect with_shared_tables >= 10
}

test "plain tables that touch have different colors, even once each color has been used" {
  stripes =
    List.filled_by(6, x => Rect(2 * x, 0, 1, 2)) + List.filled_by(6, x => Rect(2 * x + 1, 0, 1, 2))
  colors = choose_colors(stripes, [])
  for index, rect in stripes {
    for other in 0..index {
      if (stripes[other].left - rect.left).abs() == 1 { expect colors[other] != colors[index] }
    }
  }
}

test "the longest options stay on the paper" {
  times_tables = List.filled_by(40, at => at + 1).filter(number => number % 3 != 0)
  lesson = Lesson { times_tables, up_to: Int.max_value() }
  svg = draw(Order { ..sample.order(Int.min_value()), lesson }, sample.made())
  line = svg.lines().first_where(each => each.contains("To make it again")) else panic("it's there")

  // A digit is 0.56 of the font's size in width, and the other characters are narrower on average.
  width = read_back.content(line).size * read_back.attribute(line, "font-size") * 56 / 100
  expect read_back.attribute(line, "x") + width <= read_back.frame_of(svg).right
}

test "shows every number, underlines the blanks and says so, with or without facts" {
  facts: List<Fact> = if each(false, true) { [Fact(2, 2)] } else { [] }
  order = Order { ..sample.order(1), lesson: Lesson { ..sample.order(1).lesson, facts } }
  whole =
    Puzzle.checked(sample.made().plan, sample.made().key, order.lesson) else panic("it has it")
  blanks = [Square { x: 1, y: 0 }, Square { x: 4, y: 2 }]
  svg = draw(order, whole.with_blanks(blanks) else panic("it has one answer"))
  plain = draw(order, whole)
  expect read_back.elements(svg, "number") == read_back.elements(plain, "number")
  expect Set.of(read_back.underlined_in(svg)) == Set.of(blanks)
  expect read_back.underlined_in(plain).is_empty()

  var wording = read_back.wording(plain).map(line => "{line}")
  wording.insert(
    wording.size - 2,
    "An underlined number is left blank on the worksheet, where it shows as “?”.",
  )
  expect read_back.wording(svg).map(line => "{line}") == wording
}

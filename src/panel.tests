import ./read_back

fn baselines_in(drawn: Html) -> List<Int> {
  drawn.xml()
    .lines()
    .filter(line => line.starts_with("<text "))
    .map(line => read_back.attribute(line, "y"))
}

test "the rows close up as there come to be more of them" {
  row = Row { text: "Row" }
  expect baselines_in(draw(List.filled(4, row))) == [610, 666, 722, 778]
  expect baselines_in(draw(List.filled(5, row))) == [600, 647, 694, 741, 788]
  expect baselines_in(draw(List.filled(6, row))) == [591, 633, 675, 717, 759, 797]
}

test "a note is level with its row, and takes no row of its own" {
  var rows = List.filled(5, Row { text: "Row" })
  rows[3] = Row { text: "Row", style: :bold, aside: :note("Note") }
  expect baselines_in(draw(rows)) == [600, 647, 694, 741, 741, 788]
}

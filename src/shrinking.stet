// The sizes of room that the search tries, since a smaller room is better than a long wait. Seeds
// depend on every number here.
import ./order { Order, min_side, usual_side }

// An oversized room is tried as ordered until its failed sketches add up to this many squares, and
// then loses a row and a column for each `failed_area_per_shrink` more. Area stands in for time, so
// that a seed makes the same puzzle on any machine.
const failed_area_before_shrinking = 12_000
const failed_area_per_shrink = 1_500

const sketches_per_detour_side = 3

pub data SketchSize { width: Int, height: Int }

pub fn SketchSize.area(self) -> Int { @width * @height }

// The search draws one sketch in each of the `oversized` sizes, and then stays with `settled`.
pub data Schedule { oversized: List<SketchSize>, settled: SketchSize }

// A room is oversized if it has more squares than the lesson's usual one. The more it has, the
// harder it is to fill and to keep easy. Any other room is settled from the start.
pub fn schedule(order: Order) -> Schedule {
  usual = usual_side(order.lesson)
  var size = SketchSize { width: order.width, height: order.height }
  var oversized = List<SketchSize>(), failed_area = 0
  var shrinks_at = failed_area_before_shrinking + failed_area_per_shrink
  while size.area() > usual * usual {
    if failed_area < shrinks_at {
      oversized.push(size)
      failed_area += size.area()
    } else {
      if size.width > usual { size.width -= 1 }
      if size.height > usual { size.height -= 1 }
      shrinks_at += failed_area_per_shrink
    }
  }

  Schedule { oversized, settled: size }
}

// A size for each sketch of a detour from the settled size. They're square, and go down to half the
// usual side.
pub fn detour(order: Order) -> List<SketchSize> {
  usual = usual_side(order.lesson)

  // A room that's only a little smaller would be about as hard to fill, so they start a sixth
  // lower. That takes `-t 10,20` from 36 by 36, where a hall can take minutes, to 30 by 30.
  largest = min(usual, min(order.width, order.height)) * 5 / 6
  var sizes = List<SketchSize>()
  for side in reverse max(usual / 2, min_side)..=largest {
    sizes.grow_by(sketches_per_detour_side, SketchSize { width: side, height: side })
  }

  sizes
}

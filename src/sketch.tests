import ./order { SideLength }
import ./room { Room }

type Grain = Int where 1 <= it <= 40

test "every sketch is a hall with the pillars and alcoves that were drawn" (
  width: SideLength,
  height: SideLength,
  grain: Grain,
  seed: Int,
) {
  var rng = random.new(seed)
  sketch = draw(width, height, grain, edit rng)
  floor = sketch.floor()
  squares = sketch.bounds.squares().filter(square => floor.get(square.x, square.y) is some(true))
  room = Room(width, height, squares.map(square => square.rect()))
  expect room.is_hall()
  expect room.pillars() == sketch.pillars
  expect room.alcoves().size == sketch.alcoves.size
}

test "a single pillar has floor all around it, even in the smallest hall" {
  var rng = random.new(each(0..20))
  var drawn = draw(each(6, 9, 12, 40), each(6, 12, 40), 3, edit rng)
  drawn.use_one_pillar(edit rng)
  expect drawn.pillars is [pillar] and drawn.hall.contains(pillar.grown(1))
}

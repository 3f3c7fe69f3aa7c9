import ./room { Room }

type Side = Int where 6 <= it <= 40
type Grain = Int where 1 <= it <= 40

test "every sketch is a hall with the pillars and alcoves that were drawn" (
  width: Side,
  height: Side,
  grain: Grain,
  seed: Int,
) {
  var rng = random.new(seed)
  sketch = draw(width, height, grain, edit rng)
  floor = sketch.floor()
  squares = sketch.bounds.squares().filter(square => floor.get(square.x, square.y) is some(true))
  room = Room(width, height, squares.map(square => square.rect()))
  expect room.is_hall()
  expect room.pillars() == sketch.pillars
  expect room.alcoves().size == sketch.alcoves.size
}

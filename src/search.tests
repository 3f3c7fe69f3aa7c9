import ./grade { Level }
import ./maker { expect_every_rule, lesson_with, usual_order_for }

test "a hall from the detour keeps every rule of its order" {
  set_time_limit(120s)
  order = Order {
    ..usual_order_for(lesson_with([(4, 6)]), each(Level.all), 1),
    width: 14,
    height: 16,
  }

  made = make_detour(order, random.new(1)) else panic("one of them is filled")
  expect_every_rule(order, made)
  expect Rect(0, 0, 11, 11).contains(made.plan.room.extent())
}

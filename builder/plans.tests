import random
import /site/src/rules/sketch { build }

test "a plan has its rooms, and fits in 12 by 11 with its walls" (seed: Int) {
  var rng = random.new(seed)
  room_count = each(3, 4, 5)
  plan = draw(edit rng, room_count)
  expect plan.rooms().size == room_count
  expect plan.indoors().all(spot => 1 <= spot.x <= 10 and 1 <= spot.y <= 9)
}

test "a front door can go in an outermost wall, but not in a setback" {
  plan = build("###.. ###pp\n..... ppppp", []).plan
  expect is_outermost(plan, each(Spot { x: 3, y: -1 }, Spot { x: -1, y: 1 }, Spot { x: 0, y: 2 }))
  expect not is_outermost(plan, Spot { x: 2, y: 0 })
}

test "squares that only meet at a corner aren't one piece, and a corridor isn't a room" {
  expect not is_one_piece([Spot { x: 0, y: 0 }, Spot { x: 1, y: 1 }])
  expect not is_roomy(List.filled_by(8, x => Spot { x, y: 0 }))
  expect is_roomy(List.filled_by(8, i => Spot { x: i / 2, y: i % 2 }))
}

import random

test "a plan has its rooms, and fits in 12 by 11 with its walls and its door" (seed: Int) {
  var rng = random.new(seed)
  room_count = each(3, 4, 5)
  plan = draw(edit rng, room_count)
  expect plan.rooms().size == room_count
  expect plan.indoors().all(spot => 1 <= spot.x <= 10 and 1 <= spot.y <= 9)
  [door] = plan.spots_of(:front_door) else panic("a house has one front door")
  expect Direction.all.count(way => plan.tile(door.toward(way)) != :wall) == 1
  expect plan.room_at(door.toward(plan.outward(door), steps: -1)) is not none
}

test "squares that only meet at a corner aren't one piece, and a corridor isn't a room" {
  expect not is_one_piece([Spot { x: 0, y: 0 }, Spot { x: 1, y: 1 }])
  expect not is_roomy(List.filled_by(8, x => Spot { x, y: 0 }))
  expect is_roomy(List.filled_by(8, i => Spot { x: i / 2, y: i % 2 }))
}

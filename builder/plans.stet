// Draws floor plans. An outline is cut into rooms by floors, walls and flights of stairs, and then
// doorways are knocked through those. The front door comes later, wherever the cat ends up.
import random { Rng }
import /site/src/rules/grid { Direction, Spot }
import /site/src/rules/plan { Plan, Room, Tile }

type Tiles = Map<Spot, Tile>

// A cut runs through the squares where `across * x + down * y` is the same.
table Cut | across: Int | down: Int | thickness: Int | tile: Tile {
  floor   | 0           | 1         | 1              | :wall
  wall    | 1           | 0         | 1              | :wall
  rising  | 1           | 1         | 2              | :stair
  falling | 1           | -1        | 2              | :stair
}

const smallest_room = 7
const fewest_stairs = 6

pub fn draw(edit rng: Rng, room_count: Int) -> Plan {
  loop {
    if draft(edit rng, room_count) is some(plan) { return plan }
  }
}

fn draft(edit rng: Rng, room_count: Int) -> Plan? {
  width = min(room_count + rng.between(4, 6), 10)
  height = room_count + rng.between(2, 4)
  var tiles = Tiles(), areas: List<List<Spot>> = [outline(edit rng, width, height)]
  while areas.size < room_count {
    areas.sort_by(area => area.size)
    areas.append(try divide(edit rng, edit tiles, try areas.pop()))
  }

  name_rooms(edit rng, edit tiles, areas)
  open_doorways(edit rng, edit tiles)
  add_corner_stairs(edit rng, edit tiles)
  plan = Plan { tiles: tiles.filter((_, tile) => tile != :wall) }
  if is_sound(plan) { plan } else { none }
}

// A box, whose top story is often set back from one side or both.
fn outline(edit rng: Rng, width: Int, height: Int) -> List<Spot> {
  story = rng.between(1, 3)
  left = if rng.chance(0.45) { rng.between(1, 3) } else { 0 }
  right = if rng.chance(0.45) { rng.between(1, max(width - left - 4, 1)) } else { 0 }
  List
    .filled_by(width * height, i => Spot { x: 1 + i % width, y: 1 + i / width })
    .filter(spot => spot.y > story or left < spot.x <= width - right)
}

// Builds a cut across the area, and returns the two sides.
fn divide(edit rng: Rng, edit tiles: Tiles, area: [Spot]) -> List<List<Spot>>? {
  cut = try rng.choice([Cut.floor, :floor, :floor, :wall, :wall, :rising, :falling])
  for _attempt in 0..10 {
    first = cut.level(try rng.choice(area))
    sides: List<List<Spot>> = [
      area.filter(spot => cut.level(spot) < first),
      area.filter(spot => cut.level(spot) >= first + cut.thickness),
    ]

    if not sides.all(side => is_roomy(side)) { continue }
    for spot in area {
      if not sides.any(side => side.has(spot)) { tiles[spot] = cut.tile }
    }

    return sides
  }

  none
}

fn Cut.level(self, spot: Spot) -> Int { @across * spot.x + @down * spot.y }

// The highest room is the attic, if there is one.
fn name_rooms(edit rng: Rng, edit tiles: Tiles, areas: [List<Spot>]) {
  rooms = rng.sample(Room.all, areas.size).sorted_by(room => room != :attic)
  for i, area in areas.sorted_by(it => 100 * it.sum(spot => spot.y) / it.size) {
    for spot in area { tiles[spot] = :space(rooms[i]) }
  }
}

// Rooms that are back to back get a doorway or two.
fn open_doorways(edit rng: Rng, edit tiles: Tiles) {
  var choices = Map<(Int, Int), List<List<(Spot, Room)>>>()
  for spot, tile in tiles {
    :space(near) = tile else continue
    for way in [Direction.right, :down] {
      depth = if tiles.get(spot.toward(way)) == some(:stair) { 2 } else { 1 }
      some(:space(far)) = tiles.get(spot.toward(way, steps: depth + 1)) else continue
      if far == near { continue }
      doorway = List.filled_by(depth, i => (spot.toward(way, steps: i + 1), [near, far][i]))
      pair = (min(Int(near), Int(far)), max(Int(near), Int(far)))
      choices.get_or_insert(pair, []).push(doorway)
    }
  }

  for _, doorways in choices {
    count = if doorways.size > 3 and rng.chance(0.5) { 2 } else { 1 }
    for doorway in rng.sample(doorways, count) {
      for (spot, room) in doorway { tiles[spot] = :space(room) }
    }
  }
}

// Some corners that are against a side of the house get a step, or a little flight.
fn add_corner_stairs(edit rng: Rng, edit tiles: Tiles) {
  for spot in tiles.keys() {
    for side in [Direction.left, :right] {
      is_corner =
        not tiles.has(spot.toward(side)) and (tiles.get(spot.toward(:down)) else :wall) == :wall
      if not is_corner or tiles.get(spot) is not some(:space(_)) or rng.chance(0.55) { continue }
      flight = [spot, spot.toward(:up), spot.toward(side, steps: -1)]
      is_flight = flight.all(step => tiles.get(step) == tiles.get(spot)) and rng.chance(0.4)
      for step in flight[..if is_flight { 3 } else { 1 }] { tiles[step] = :stair }
    }
  }
}

// A front door has to be in one of the four outermost walls, so that it's clear of the rest.
pub fn is_outermost(plan: Plan, spot: Spot) -> Bool {
  Direction.all.any(
    way => plan.tiles.all(
      (inner, _) => (spot.x - inner.x) * way.dx + (spot.y - inner.y) * way.dy > 0
    )
  )
}

fn is_sound(plan: Plan) -> Bool {
  plan.spots_of(:stair).size >= fewest_stairs
    and plan.rooms().all(room => is_roomy(plan.spots_of(:space(room))))
    and is_one_piece(plan.tiles.keys().filter(spot => plan.room_at(spot) is not none))
}

// It's more than a corridor, since some of it is two squares by three.
fn is_roomy(area: [Spot]) -> Bool {
  area.size >= smallest_room
    and is_one_piece(area)
    and area.any(corner => [2, 3].any(width => every i in 0..6 {
      area.has(Spot { x: corner.x + i % width, y: corner.y + i / width })
    }))
}

fn is_one_piece(area: [Spot]) -> Bool {
  var left = Set.of(area), waiting: List<Spot> = area[..min(area.size, 1)]
  while waiting.pop() is some(spot) {
    if left.swap_remove(spot) { waiting.append(Direction.all.map(way => spot.toward(way))) }
  }

  left.is_empty()
}

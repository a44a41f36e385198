import random
import ./grid { Direction }
import ./helpers { at, drawn }
import ./house { Piece }
import ./plan { Plan, Room, Tile }
import ./sketch { build }

test "a block falls its room's way until something stops it" {
  (way, expected) = each(
    (Direction.down, "... ... .A."),
    (Direction.left, "... A.. ..."),
    (Direction.up, ".A. ... ..."),
    (Direction.right, "... ..A ..."),
  )
  expect drawn(settle(build("... ppp\n.A. ppp\n... ppp", [(:parlor, way)])).house) == expected
}

test "a block that goes through a doorway falls the next room's way" {
  fall = settle(build("A== p==\n... kkk", [(:kitchen, :right)]))
  expect drawn(fall.house) == ".== ..A"
  expect fall.trails[0] == [at(0, 0), at(0, 1), at(1, 1)] and not fall.is_caught(0)
}

test "a stack falls in one piece, either way" {
  fall = settle(build("..ABC.. ppppppp", [(:parlor, each(Direction.left, Direction.right))]))
  expect fall.frames.size == 3
}

test "the higher of two blocks gets the square that both want, or else the one on the left" {
  ways: List<(Room, Direction)> = [(:kitchen, :right), (:library, :left), (:attic, :up)]
  expect drawn(settle(build("=A= =p=\nB.C kpl", ways)).house) == "=.= BAC"
  expect drawn(settle(build("B.C kpl", ways)).house) == ".BC"
  expect drawn(settle(build("=.C =al\n=D= =a=", ways)).house) == "=C. =D="
}

test "a block that circles four rooms stops at the first square that it sees again" {
  ways: List<(Room, Direction)> = [(:kitchen, :right), (:attic, :up), (:library, :left)]
  fall = settle(build("A= p=\n.. pl\n.. ka", ways))
  expect fall.trails[0] == [at(0, 0), at(0, 1), at(0, 2), at(1, 2), at(1, 1)]
  expect drawn(fall.house) == ".= A. .." and fall.is_caught(0)
}

test "a block that's caught between two rooms holds up the one behind it" {
  fall = settle(build("B...A.. ppppkkk", [(:parlor, :right), (:kitchen, :left)]))
  expect drawn(fall.house) == "...BA.."
  expect not fall.is_caught(0) and fall.is_caught(1)
}

test "a caught block is free again on the next turn" {
  var caught = settle(build("A... ppkk", [(:parlor, :right), (:kitchen, :left)])).house
  expect drawn(caught) == ".A.."
  caught.swing(:kitchen, :right)
  expect drawn(settle(caught).house) == "...A"
}

test "two blocks that meet head on don't pass through each other" {
  expect drawn(settle(build("AB pk", [(:parlor, :right), (:kitchen, :left)])).house) == "AB"
}

test "a full ring of blocks, each waiting for the next, stays where it is" {
  ways: List<(Room, Direction)> = [(:kitchen, :right), (:attic, :up), (:library, :left)]
  expect settle(build("AD pl\nBC ka", ways)).frames.size == 1
}

test "the front door lets out the basket, and no block" {
  expect drawn(settle(build("A@.! ppp!", [(:parlor, :right)])).house) == "..A@"
  expect drawn(settle(build("@A.! ppp!", [(:parlor, :right)])).house) == ".@A!"
}

test "in any tangle of rooms, the order in which pieces were listed changes nothing" (seed: Int) {
  var rng = random.new(seed), tiles = Map<Spot, Tile>(), pieces = List<Piece>()
  for i in 0..25 {
    spot = at(i % 5, i / 5)
    tiles[spot] = if rng.chance(0.1) { :stair } else { :space(Room.all[rng.below(5)]) }
    if rng.chance(0.4) { pieces.push(Piece { kind: :block(u8(65 + i)), at: spot }) }
  }

  var one = House(Plan { tiles })
  for room in Room.all { one.swing(room, Direction.all[rng.below(4)]) }
  var other = copy one
  for piece in pieces { _ = one.add(piece) }
  rng.shuffle(edit pieces)
  for piece in pieces { _ = other.add(piece) }
  expect drawn(settle(one).house) == drawn(settle(other).house)
}

import cli
import random
import /site/src/rules/grid { Spot }
import /site/src/rules/packing { pack }
import ./furnishing { furnish }
import ./plans

// Prints new houses, one to a line. The same options always give the same houses.
data Options {
  rooms: RoomCount,   // how many rooms each has, which is also its par
  count: Size = 365,  // how many houses to make
}

type RoomCount = Int where 3 <= it <= 5

Options is cli.Cli { rooms as "ROOMS", count as "--count" }

// No two have the same open squares, whatever their rooms are called and wherever the door is.
fn make_houses(options: Options) -> List<Text> {
  var rng = random.new(options.rooms), lines = List<Text>(), shapes = Set<List<Spot>>()
  while lines.size < options.count {
    plan = plans.draw(edit rng, options.rooms)
    house = furnish(edit rng, plan, options.rooms) else continue
    open = plan.indoors().filter(spot => plan.tile(spot) != :stair)
    if shapes.add(open.sorted_by(spot => (spot.y, spot.x))) { lines.push(pack(house)) }
  }

  lines
}

fn main() -> u8 {
  options = cli.read<Options>("builder") catch e { return cli.report(e) }
  for line in make_houses(options) { Console.print(line) }

  0
}

test "asking for more houses doesn't change the earlier ones" {
  expect make_houses(Options { rooms: 3, count: 3 })[..2]
    == make_houses(Options { rooms: 3, count: 2 })
}

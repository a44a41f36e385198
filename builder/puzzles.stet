// Judges whether a house is worth playing, by the game's own rules and solver.
import /site/src/rules/falling { settle }
import /site/src/rules/grid { Direction, Line }
import /site/src/rules/house { House }
import /site/src/rules/solver { solve }
import /site/src/rules/turn { Turn, letters_on, play, readable_lines }

// A hint may have to try every game, so this keeps it quick. Five Opinions has about 1,900.
const most_games = 400

// Fewer than this leaves nothing to think about.
const fewest_first_words = 3

pub fn is_puzzle(house: House, par: Int) -> Bool {
  firsts = turns_from(house)
  if not is_fair_start(house) or firsts.size < fewest_first_words { return false }
  var games = 0
  count_games(house, edit games)
  if games > most_games { return false }
  way = hinted_way(house)
  way.size == par
    and is_varied(house, way)
    and way.any(step => firsts.all(first => first.word != step.word))
    and 2 * firsts.count(first => solve(first.fall.house) is none) >= firsts.size
    and stays_polite(house)
}

// Nothing is about to fall, the cat is inside, and the rooms disagree.
pub fn is_fair_start(house: House) -> Bool {
  settle(house).frames.size == 1
    and not house.is_cat_out()
    and Set.of(house.plan.rooms().map(room => house.gravity(room))).size > 1
}

// At least two rooms are turned from the way that they began, and the cat is seen to get nearer, by
// moving in at least half of the turns.
pub fn is_varied(start: House, way: [Turn]) -> Bool {
  swings = way.filter(step => step.line.direction != start.gravity(step.room))
  rides = way.count(step => not step.fall.trails[step.fall.house.basket_index()].is_empty())
  Set.of(swings.map(step => step.room)).size >= 2 and 2 * rides >= way.size
}

// Blocks mustn't happen to spell these. They're written backward, since every direction is tried.
const unwelcome = "GAF GGIN KKK PAJ NOOC CIPS EKIK IZAN EPAR CUF KUF TNUC TIHS TULS TAWT MUC KCID KCOC GIN GOW POW DIY ZAPS"

// A player may leave Hint's way, so this tries every game.
fn stays_polite(house: House) -> Bool {
  is_polite(house)
    and (house.is_cat_out() or turns_from(house).all(next => stays_polite(next.fall.house)))
}

fn is_polite(house: House) -> Bool {
  not house.pieces.any(
    piece => Direction.all.any(direction => unwelcome.words().list().any(word => {
      letters = letters_on(house, Line { start: piece.at, direction, length: word.size })
      letters?.utf8_lossy() == word
    }))
  )
}

// The turns of a player who follows every hint. There are none if there's no way out.
fn hinted_way(start: House) -> List<Turn> {
  var house = start, way = List<Turn>()
  while solve(house)?.first() is some(line) {
    step = turn_of(house, line)
    house = step.fall.house
    way.push(step)
  }

  way
}

// Counts finished and unfinished games alike, and gives up once there are too many.
fn count_games(house: House, edit games: Int) {
  games += 1
  if games > most_games or house.is_cat_out() { return }
  for next in turns_from(house) { count_games(next.fall.house, edit games) }
}

fn turns_from(house: House) -> List<Turn> {
  readable_lines(house).map(line => turn_of(house, line))
}

fn turn_of(house: House, line: Line) -> Turn {
  play(house, line) catch _ { panic("a readable line was refused") }
}

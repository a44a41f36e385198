// Fills a floor plan with blocks. How things fall doesn't depend on their letters, so this first
// plays a game with blank blocks, and then writes words along it and puts the door at its end.
import random { Rng }
import /site/src/rules/falling { settle }
import /site/src/rules/grid { Direction, Line, Spot }
import /site/src/rules/house { House, Kind, Piece }
import /site/src/rules/plan { Plan }
import /site/src/rules/turn { Turn, letters_on }
import /site/src/rules/words
import ./plans { is_outermost }
import ./puzzles { is_fair_start, is_puzzle, is_varied }

const longest_word = 6
const games_followed = 24

// A blank block has a number in place of its letter, and a run is the numbers along a line.
type Run = List<u8>

// Returns none if this plan doesn't soon give a puzzle.
pub fn furnish(edit rng: Rng, plan: Plan, par: Int) -> House? {
  for _layout in 0..30 {
    blank = scatter(edit rng, plan, 4 * par + rng.between(2, 6))
    if not is_fair_start(blank) { continue }
    for game in journeys(edit rng, blank, par) {
      door = game.house.below(cat_in(game.house)) else continue
      if not is_outermost(plan, door) or not is_varied(blank, game.way) { continue }
      var finished = copy plan

      // allow(slow-guard): a plan is small, and few games get this far.
      finished.tiles[door] = :front_door
      for _wording in 0..6 {
        house = write_words(edit rng, finished, blank, game.way)
        if is_puzzle(house, par) { return house }
      }
    }
  }

  none
}

fn cat_in(house: House) -> Spot { house.pieces[house.basket_index()].at }

fn scatter(edit rng: Rng, plan: Plan, blocks: Int) -> House {
  var house = House(plan)
  for room in plan.rooms() { house.swing(room, Direction.all[rng.below(4)]) }
  open = plan.tiles.keys().filter(spot => plan.room_at(spot) is not none)
  for i, at in rng.sample(open, min(blocks + 1, open.size / 2)) {
    _ = house.add(Piece { kind: if i == 0 { :basket } else { :block(u8(i)) }, at })
  }

  settle(house).house
}

// Every line that a word could be on, with its run.
fn runs_in(house: House) -> List<(Line, Run)> {
  var found = List<(Line, Run)>()
  for piece in house.pieces {
    for direction in Direction.all {
      for length in words.shortest..=longest_word {
        line = Line { start: piece.at, direction, length }
        found.push((line, letters_on(house, line) else break))
      }
    }
  }

  found
}

// A game of blank blocks. `passed` has the runs that could have been cleared in an earlier turn.
data Game { house: House, way: List<Turn> = [], passed: Set<Run> = Set(), can_reuse: Bool = true }

// Follows the games that move the cat most often and have the longest words. It returns those whose
// last turn takes the cat somewhere new, in a room that it didn't start in.
fn journeys(edit rng: Rng, start: House, par: Int) -> List<Game> {
  var games: List<Game> = [Game { house: start }]
  for count in 1..=par {
    sequels = games.flat_map(game => game.sequels(is_last: count == par))
    ranks = List.filled_by(sequels.size, i => (rng.below(4) - sequels[i].merit(), i)).sorted()
    games = ranks[..min(ranks.size, games_followed)].map(((_, i)) => sequels[i])
  }

  games.filter(game => {
    end = cat_in(game.house)
    start.plan.room_at(end) != start.plan.room_at(cat_in(start))
      and game.way[..par - 1].all(step => cat_in(step.fall.house) != end)
  })
}

fn Game.merit(self) -> Int {
  3 * Set.of(@way.map(step => cat_in(step.fall.house))).size + @way.sum(step => step.line.length)
}

// A word that could have been read earlier tends to make a shortcut, so a game has at most one, and
// doesn't end with it.
fn Game.sequels(self, is_last: Bool) -> List<Game> {
  runs = runs_in(@house)
  passed = @passed.union(Set.of(runs.map(found => found.1)))
  var sequels = List<Game>()
  for (line, run) in runs {
    is_reused = @passed.has(run)
    if is_reused and (is_last or not @can_reuse) { continue }
    room = @house.plan.room_at(line.start) else panic("a block is always in a room")
    var cleared = copy @house
    cleared.clear(line)
    cleared.swing(room, line.direction)
    fall = settle(cleared)
    way = @way + [Turn { word: run.utf8_lossy(), line, room, fall }]
    sequels.push(Game { house: fall.house, way, passed, can_reuse: @can_reuse and not is_reused })
  }

  sequels
}

// Each block vanishes only once, so any words will do along the way out. Others are then fitted
// across those where they can be, to lead the player astray.
fn write_words(edit rng: Rng, plan: Plan, blank: House, way: [Turn]) -> House {
  var letters = Map<u8, u8>()
  for step in way { fit_word(edit rng, edit letters, step.word.bytes) }
  for house in [blank, blank, blank] + way.map(step => step.fall.house) {
    for (_, run) in rng.sample(runs_in(house), 2) { fit_word(edit rng, edit letters, run) }
  }

  var written = House(plan)
  for room in plan.rooms() { written.swing(room, blank.gravity(room)) }

  // A sketch lists pieces in this order, and a hint goes by it to choose between equal ways out.
  for piece in blank.pieces.sorted_by(it => (it.at.y, it.at.x)) {
    kind: Kind = match piece.kind {
      :basket => :basket
      :block(number) =>
        :block(letters.get(number) else spare_letters[rng.below(spare_letters.size)])
    }

    _ = written.add(Piece { kind, at: piece.at })
  }

  written
}

const spare_letters = "AAABCDEEEEGHIILLMNNOOOPRRSSSTTTUWY"

// Leaves the run as it is if no word agrees with the letters that it already has.
fn fit_word(edit rng: Rng, edit letters: Map<u8, u8>, run: [u8]) {
  known = run.map(number => letters.get(number))
  fitting = words.list.sorted.filter(
    word => word.size == run.size
      and every i, letter in known { letter is none or letter == word[i] }
  )
  word = rng.choice(fitting) else return
  for i, number in run { letters[number] = word[i] }
}

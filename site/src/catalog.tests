// Holds every new house to what README.md says of it. This shares nothing with the builder, and
// asks the plain model wherever it can.
import codec
import sha256
import ./hints
import ./rules/agreement { Twins, reading_of }
import ./rules/model { Model, Outcome, Square }
import ./rules/sending { turns_from }

// Each of the 1,095 houses in turn.
fn each_house() -> (HouseSize, Twins) {
  size = each(HouseSize.cottage, :villa, :mansion)
  (size, twins_of(:new(size, each(1..=365))))
}

fn twins_of(id: HouseId) -> Twins {
  level = id.level()
  Twins(level.sketch, level.gravity)
}

fn squares(house: Model, marks: Str) -> List<Square> {
  var found = List<Square>()
  for y, row in house.floor {
    for x, mark in row.bytes {
      if marks.has(mark) { found.push((x, y)) }
    }
  }

  found
}

fn is_connected(area: [Square]) -> Bool {
  var reached: List<Square> = [area[0]], done = 0
  while reached.get(done) is some((x, y)) {
    for near in [(x + 1, y), (x - 1, y), (x, y + 1), (x, y - 1)] {
      if area.has(near) and not reached.has(near) { reached.push(near) }
    }

    done += 1
  }

  reached.size == area.size
}

const initials = "pklag"

fn rooms_of(house: Model) -> List<u8> {
  initials.bytes.filter(initial => house.floor.any(row => row.has(initial)))
}

// What the model makes of each word that Hint gives, from the start until the cat is out.
fn hinted_way(start: Twins) -> List<Outcome> {
  var now = start, way = List<Outcome>()
  while not now.model.is_won() {
    :first_letter(line) = hints.next([now.house], none) else panic("there's a way out")
    way.push(now.model.read(reading_of(line)))
    now = now.after(line)
  }

  way
}

test "there are 365 cottages, villas and mansions, with as many rooms as their par" {
  expect HouseSize.all.map(size => (size.title, size.rooms, size.par, packed(size).lines().size))
    == [("Cottage", 3, 3, 365), ("Villa", 4, 4, 365), ("Mansion", 5, 5, 365)]
  expect HouseId.new(:villa, 12).level().title == "Villa 12"
}

test "no two of the 1,109 houses share a title, since that's what is saved" {
  expect by_title.size == 14 + 3 * 365
}

test HouseId.next {
  :original(0)      => :original(1)
  :original(13)     => none
  :new(:villa, 364) => :new(:villa, 365)
  :new(:villa, 365) => none
}

test parse_number {
  "1"   => 1
  "365" => 365
  "007" => 7
}

expect parse_number(each("0", "366", "2.5", "ten", "", "-1", "+1", "1e2", "1 2", "9".repeat(20)))
  is none

test from_link_name {
  "6"           => :original(5)
  "14"          => :original(13)
  "villa-12"    => :new(:villa, 12)
  "MANSION-365" => :new(:mansion, 365)
}

expect from_link_name(each("", "0", "15", "-1", "villa", "villa-", "villa--1", "villa-1-2")) is none

test "every house's link opens that house" {
  for _, id in by_title { expect from_link_name(id.link_name()) == id }
}

test "a new house has a basket, a door, stairs and whole rooms that are joined, in 12 by 11" {
  set_time_limit(5m)
  (size, twins) = each_house()
  house = twins.model
  expect house.things.count(thing => thing.mark == '@') == 1
  expect squares(house, "!").size == 1 and squares(house, "=").size > 1
  expect rooms_of(house).size == size.rooms
  expect rooms_of(house).all(room => is_connected(squares(house, "{Char(room)}")))
  expect is_connected(squares(house, "{initials}!")) and is_connected(squares(house, initials))
  (width, height) = (house.floor[0].size, house.floor.size)
  expect width <= 12 and height <= 11 and house.floor.all(row => row.size == width)
  expect squares(house, "{initials}=").all(((x, y)) => 0 < x < width - 1 and 0 < y < height - 1)
}

test "a new house starts at rest, with the cat inside and rooms that disagree" {
  set_time_limit(5m)
  var house = each_house().1.model
  expect house.fall().size == 1 and not house.is_won()
  expect Set.of(rooms_of(house).filter_map(room => house.downs.get(room))).size > 1
}

test "a new house takes its par and no fewer words, and some first word leaves no way out" {
  set_time_limit(10m)
  (size, twins) = each_house()
  rests = twins.model.words().map(first => twins.model.read(first).after.fewest_words())
  expect rests.filter_map(rest => rest).min() == size.par - 1
  expect rests.has(none)
}

test "Hint's way out takes the par, turns two rooms, and has a word that isn't there at first" {
  set_time_limit(10m)
  (size, twins) = each_house()
  (start, way) = (twins.model, hinted_way(twins))
  expect way.size == size.par
  turned = rooms_of(start)
    .filter(room => way.any(step => step.after.downs.get(room) != start.downs.get(room)))
  expect turned.size >= 2
  first_words = start.words().filter_map(first => start.letters(first))
  expect way.any(step => not first_words.has(step.word))
}

test "no two new houses have the same floor plan, even with other rooms, stairs or doors" {
  set_time_limit(5m)
  ids = HouseSize.all.flat_map(size => size.houses())
  plans = ids.map(id => {
    open = squares(twins_of(id).model, initials)
    (left, top) = (open.map(it => it.0).min() else never, open.map(it => it.1).min() else never)
    open.map(((x, y)) => (x - left, y - top))
  })

  expect Set.of(plans).size == 3 * 365
}

test "no word is in more than fifteen of Hint's ways out of a size's first hundred" {
  set_time_limit(5m)
  var uses = Map<Text, Int>()
  for id in each(HouseSize.cottage, :villa, :mansion).houses()[..100] {
    for word in Set.of(hinted_way(twins_of(id)).map(step => step.word)) {
      uses.get_or_insert(word, 0) += 1
    }
  }

  expect uses.values().max() is some(most) and most <= 15
}

// A hint searches these, so this is what keeps it quick if the word list grows.
fn game_count(now: Twins) -> Int {
  if now.model.is_won() { return 1 }
  1 + now.words().sum(line => game_count(now.after(line)))
}

test "a new house has few games, and their words and falls are all the model's" {
  set_time_limit(10m)
  expect game_count(each_house().1) <= 400
}

// These are written backward, and are looked for both ways round.
const rude_words = "GAF GGIN KKK PAJ NOOC CIPS EKIK IZAN EPAR CUF KUF TNUC TIHS TULS TAWT MUC KCID KCOC GIN GOW POW DIY ZAPS"

fn is_rude(house: Model) -> Bool {
  var rows = List.filled(house.floor.size, List.filled(house.floor[0].size, u8('.')))
  for thing in house.things { rows[thing.square.1][thing.square.0] = thing.mark }
  columns = List.filled_by(rows[0].size, x => rows.map(row => row[x]))
  (rows + columns).any(
    run => rude_words.words()
      .list()
      .any(word => run.contains(word) or run.reversed().contains(word))
  )
}

test "nothing rude shows at the start of Villa 249, or in links to Villas 33 and 287" {
  (number, words) = each(
    (249, ""),
    (33, "get-2-5-down.lob-8-6-up.sis-2-6-right"),
    (287, "put-6-3-left.gut-4-3-down"),
  )
  var now = twins_of(:new(:villa, number))
  for sent in turns_from(now.house, words) { now = now.after(sent.line) }
  expect not is_rude(now.model)
}

fn can_turn_rude(house: Model) -> Bool {
  is_rude(house)
    or (not house.is_won() and house.words().any(word => can_turn_rude(house.read(word).after)))
}

test "none of the 1,109 houses spells anything rude in any position that a player can reach" {
  set_time_limit(10m)
  expect by_title.keys().filter(title => can_turn_rude(twins_of(by_title[title]).model)) == []
}

test "a rude word is seen in each direction and inside a run, but not across the basket" {
  expect is_rude(Model(each("ADIYA ppppp", "YID ppp", "D p\nI p\nY p", "Y p\nI p\nD p"), Map()))
  expect not is_rude(Model(each("DI@Y pppp", "DI.Y pppp", "DI pp\nY. pp"), Map()))
}

// Each of these had one letter changed, since it could spell something rude.
table mended(size: HouseSize) -> List<Int> {
  :cottage => [29, 42, 141, 216]
  :villa   => [14, 33, 88, 113, 147, 237, 249, 287, 298, 355]
  :mansion => [21, 83, 125, 134, 167, 180, 224, 267, 309, 312, 326, 364]
}

fn checksum(of_mended: Bool) -> Text {
  ids = HouseSize.all
    .flat_map(size => size.houses())
    .filter(id => id is :new(size, number) and mended(size).has(number) == of_mended)
  described = ids.map(id => {
    level = id.level()
    downs = level.gravity.map(((room, way)) => "{room.name} {way.name}")
    "{level.title}\n{downs.join(", ")}\n{level.sketch}\n"
  })

  codec.hex(sha256.sha256(described.join("")))[..16]
}

// If this fails, somebody's link now opens a different house.
test "a size and a number are always the same house" {
  expect checksum(false) == "cc817c5ca3c8733a"
  expect checksum(true) == "27841b64395ff832"
}

import /site/src/levels
import /site/src/rules/sketch { build }

test "Back Stairs is a puzzle at its own par, and at no other" {
  par = each(2, 3, 4)
  expect is_puzzle(levels.all[5].house(), par) == (par == 3)
}

test "a house with one word, or with too many games to try, isn't a puzzle" {
  level = levels.all[each(0, 11)]
  expect not is_puzzle(level.house(), level.par)
}

test "a start isn't fair if a piece would fall, the cat is out, or the rooms agree" {
  expect is_fair_start(build("@.A! ppk!", [(:kitchen, :up)]))
  expect not is_fair_start(build("@.A! ppk!", [(:kitchen, :left)]))
  expect not is_fair_start(build("..A@ ppk!", [(:kitchen, :up)]))
  expect not is_fair_start(build("@.A! ppk!", [(:attic, :up)]))
}

test "reading a room's own way doesn't count as turning it" {
  start = build("@CATDOG! ppppkkk!", [(:kitchen, each(:up, :right))])
  way = hinted_way(start)
  expect way.size == 2 and is_varied(start, way) == (start.gravity(:kitchen) == :up)
}

test "blocks that spell something unwelcome, either way round, aren't polite" {
  expect not is_polite(build("A{each("KUF", "FUK")}@ ppppp", []))
  expect is_polite(build("AKU@F ppppp", []))
}

test "a house doesn't stay polite if any word leads to something unwelcome" {
  house = build("DICATY@ ppppppp", [(:parlor, :left)])
  expect is_polite(house) and not stays_polite(house)
  expect stays_polite(build("DOCATY@ ppppppp", [(:parlor, :left)]))
}

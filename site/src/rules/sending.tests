import random
import ./agreement { Twins, tangle }
import ./turn { play, readable_lines }
import ../catalog
import ../levels

fn words_sent(text: Str) -> List<Text> {
  turns_from(levels.all[5].house(), text).map(turn => turn.word)
}

test words_sent {
  "tap-6-4-down"                             => ["TAP"]
  "tap-6-4-down.loops-5-6-left"              => ["TAP", "LOOPS"]
  "TAP-06-4-Down.Loops-5-6-LEFT"             => ["TAP", "LOOPS"]
  "tap-6-4-down.loops-5-6-left.too-1-4-down" => ["TAP", "LOOPS", "TOO"]
}

test "a link that's badly written, or doesn't fit, gives no words at all" {
  text = each(
    "",
    ".",
    "---",
    "-6-4-down",
    "tap-6-4",
    "tap-6-4-down-",
    "tap-6-4-down.",
    ".tap-6-4-down",
    "tap-6-4-down..loops-5-6-left",
    "tap-6-4-down ",
    "tap-+6-4-down",
    "tap--6-4-down",
    "tap-4-6-down",
    "tap-6-4-up",
    "pat-6-4-down",
    "táp-6-4-down",
    "tap-{Int.max_value()}-{Int.max_value()}-down",
    "loops-5-6-left.tap-6-4-down",
    "tap-6-4-down.tap-6-4-down",
    "tap-6-4-down.loops-99999999999999999999-6-left",
  )
  expect words_sent(text).is_empty()
}

test "any game's link is written as the README says, and gives that game back" (seed: Int) {
  var rng = random.new(seed)
  start = tangle(edit rng)
  var now = copy start, turns = List<Turn>(), parts = List<Text>()
  while not now.model.is_won() and rng.choice(now.words()) is some(line) {
    turn = play(now.house, line)
    turns.push(turn)
    parts.push("{turn.word}-{line.start.x}-{line.start.y}-{line.direction.name}")
    now = now.after(line)
    expect link_text(turns) == parts.join(".").lower_ascii()
    expect turns_from(start.house, link_text(turns)) == turns
  }
}

test "in every house, a link gives back any game that can be played there" {
  set_time_limit(10m)
  start = catalog.by_title.values()[each(0..catalog.by_title.size)].level().house()
  var waiting: List<List<Turn>> = [[]]
  while waiting.pop() is some(turns) {
    expect turns_from(start, link_text(turns)) == turns
    now = turns.last()?.fall.house else start
    if now.is_cat_out() { continue }
    for line in readable_lines(now) { waiting.push(turns + [play(now, line)]) }
  }
}

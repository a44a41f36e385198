import random
import ./agreement { Twins, tangle }
import ./model { Model, Reading }
import ./sketch { build }

fn kept_at(word: Str, column: Int, row: Int = 0) -> KeptWord {
  KeptWord { word, column, row, direction: :right }
}

// Reading CAT gets the cat out. The other words are in rooms of their own.
const cottage = "@CAT! pppp!\n##### #####\nDOG## kkk##\n##### #####\nHEN## lll##"

fn words_resumed(kept: [KeptWord]) -> List<Text> {
  resume(build(cottage, []), kept).map(turn => turn.word)
}

const dog = kept_at("DOG", 0, row: 2)
const hen = kept_at("HEN", 0, row: 4)

expect words_resumed([hen, dog]) == ["HEN", "DOG"]
expect words_resumed([]).is_empty()

test "one word that can't be read spoils the rest" {
  (low, high) = (Int.min_value(), Int.max_value())
  spoiled = each(
    dog,
    kept_at("", 0, row: 4),
    kept_at("HEN", 0, row: 3),
    kept_at("HEN", high, row: low),
    kept_at("HENS", 0, row: 4),
    KeptWord { ..hen, column: 2, word: "NEH", direction: :left },
  )
  expect words_resumed([dog, spoiled]).is_empty()
}

test "a word isn't resumed where the house now has another" {
  expect words_resumed([kept_at("PIG", 0, row: 2)]).is_empty()
}

test "words that get the cat out aren't resumed, even if more follow" {
  cat = kept_at("CAT", 1)
  line = Line { start: Spot { x: 1, y: 0 }, direction: :right, length: 3 }
  expect play(build(cottage, []), line).fall.house.is_cat_out()
  expect words_resumed([dog, cat]).is_empty() and words_resumed([cat, dog]).is_empty()
}

test "a win can be read again, but no word after it can" {
  (house, cat) = (build(cottage, []), kept_at("CAT", 1))
  expect read_again(house, [dog, cat]).map(turn => turn.fall.house.is_cat_out()) == [false, true]
  expect read_again(house, [cat, dog]).is_empty()
}

fn model_resumes(start: Model, kept: [KeptWord]) -> Bool {
  var now = copy start
  for it in kept {
    reading = Reading { start: (it.column, it.row), way: it.direction.name, length: it.word.size }
    if not now.is_word(reading) or now.letters(reading) != it.word { return false }
    now = now.read(reading).after
    if now.is_won() { return false }
  }

  true
}

test "a game is resumed just when the model can read it, with or without damage" (seed: Int) {
  var rng = random.new(seed)
  start = tangle(edit rng)
  var now = copy start, kept = List<KeptWord>()
  while rng.choice(now.words()) is some(line) {
    kept.append(words_of([play(now.house, line)]))
    now = now.after(line)
    turns = resume(start.house, kept)
    expect turns.last()?.fall.house == if now.model.is_won() { none } else { now.house }

    var damaged = copy kept
    i = rng.below(kept.size)
    match rng.below(5) {
      0 => damaged[i].column += rng.between(-1, 1)
      1 => damaged[i].direction = Direction.all[rng.below(4)]
      2 => damaged[i].word = "TEA"
      3 => damaged.swap(0, i)
      else => _ = damaged.remove(i)
    }

    expect words_of(resume(start.house, damaged))
      == if model_resumes(start.model, damaged) { damaged } else { [] }
  }
}

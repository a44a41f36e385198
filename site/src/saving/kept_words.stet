// The words that were read in each half-played house. They're saved apart from the scores, with a
// line for each house, so that damage to one house's words loses nothing else:
//
//     {"title":"Back Stairs","words":[{"word":"TAP","column":6,"row":4,"direction":"down"}]}
import json { Json }
import ../catalog { HouseId }
import ../rules/resuming { KeptWord }

pub data HalfPlayed { title: Text, words: List<KeptWord> }
pub HalfPlayed is Json { is_saved = true }

pub fn words_in(houses: [HalfPlayed], title: Str) -> List<KeptWord> {
  houses.first_where(house => house.title == title)?.words else []
}

pub fn put_words(edit houses: List<HalfPlayed>, title: Str, words: [KeptWord]) {
  claim words_in(houses, title) == words

  // No other house's words change.
  claim every other: Text {
    other == title or words_in(houses, other) == words_in(old houses, other)
  }

  houses.retain(house => house.title != title)
  if not words.is_empty() { houses.push(HalfPlayed { title, words }) }
}

pub fn to_lines(houses: List<HalfPlayed>) -> Text {
  houses.map(house => json.encode(house)).join("\n")
}

// A line that can't be read is slow to refuse, so this tries only one for each house.
pub fn from_lines(text: Str) -> List<HalfPlayed>? {
  var tried = Set<HouseId>(), houses = List<HalfPlayed>()
  for line in text.lines() {
    id = catalog.first_quoted_in(line) else continue
    if tried.add(id) and json.try_decode<HalfPlayed>(line) is some(house) { houses.push(house) }
  }

  houses
}

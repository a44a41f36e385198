// The built-in list of words.

pub const shortest = 3

const source: Str = embed "words.txt"
pub const list = WordList(source)

pub type WordList { pub readonly sorted: List<Text> }
  // The lookup is a binary search, which would miss words if they were out of order.
  claim every later, word in @sorted {
    every earlier in 0..later { @sorted[earlier].bytes <= word.bytes }
  }

fn WordList.new(text: Str) -> WordList {
  WordList { sorted: text.words().list().map(word => "{word}").sorted() }
}

fn WordList.has(self, letters: [u8]) -> Bool {
  claim result == any word in @sorted { word.bytes == letters }

  found = @sorted.get(@sorted.partition_point(word => word.bytes < letters)) else return false
  found.bytes == letters
}

pub fn is_word(letters: [u8]) -> Bool { list.has(letters) }

expect is_word("CAT") and is_word("STRESSED")
expect not is_word(each("", "AT", "TAC", "CATT", "cat", "ZZZZ"))
expect list.sorted.size == source.words().list().size

test "every word on the list is found, and can be spelled in blocks" {
  for word in source.words() {
    expect is_word(word) and word.size >= shortest and word.bytes.all(c => c is 'A'..='Z')
  }
}

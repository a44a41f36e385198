// The built-in list of words.

pub const shortest = 3

const source: Str = embed "words.txt"
pub const all: List<Text> = source.words().list().map(word => "{word}").sorted()

pub fn is_word(letters: [u8]) -> Bool {
  found = all.get(all.partition_point(word => word.bytes < letters)) else return false
  found.bytes == letters
}

expect is_word("CAT") and is_word("STRESSED")
expect not is_word(each("", "AT", "TAC", "CATT", "cat", "ZZZZ"))

test "every word on the list is found, and can be spelled in blocks" {
  for word in source.words() {
    expect is_word(word) and word.size >= shortest and word.bytes.all(c => c is 'A'..='Z')
  }
}

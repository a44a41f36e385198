// Every house that can be opened: the original fourteen, and the new ones by size and number.
import ./levels { Level }
import ./rules/packing { unpack }

pub table HouseSize | title: Str | rooms: Int | par: Int {
  cottage           | "Cottage"  | 3          | 3
  villa             | "Villa"    | 4          | 4
  mansion           | "Mansion"  | 5          | 5
}

pub const last_number = 365
pub type Number = Int where 1 <= it <= last_number
pub type Index = Int where 0 <= it < levels.all.size

// Which of the 1,109 houses this is. `level()` gives its puzzle. An Index counts from 0, so the
// page's house 6 is `:original(5)`.
pub type HouseId = original(Index) | new(HouseSize, Number)

// Line 12 is house 12. People have scores and links for these, so a line mustn't change or move.
const cottages: Str = embed "houses/cottages.txt"
const villas: Str = embed "houses/villas.txt"
const mansions: Str = embed "houses/mansions.txt"

table packed(size: HouseSize) -> Str {
  :cottage => cottages
  :villa   => villas
  :mansion => mansions
}

pub const originals: List<HouseId> = List.filled_by(levels.all.size, i => HouseId.original(i))

pub fn HouseSize.houses(self) -> List<HouseId> {
  List.filled_by(last_number, i => HouseId.new(self, i + 1))
}

// What's saved goes by title.
pub const by_title: Map<Text, HouseId> =
  Map.of(originals + HouseSize.all.flat_map(size => size.houses()), id => (id.title(), id))

// The first house whose title is in quotes in this text, which may be damaged JSON.
pub fn first_quoted_in(text: Str) -> HouseId? {
  by_title.get(try text.split('"').list().first_where(part => by_title.has(part)))
}

pub fn HouseId.level(self) -> Level {
  match self {
    :original(index) => levels.all[index]
    :new(size, number) => {
      house = unpack(packed(size).lines()[number - 1])
      Level {
        title: @title(),
        note: "Get the cat to the red door.",
        par: size.par,
        gravity: house.gravity,
        sketch: house.sketch,
      }
    }
  }
}

pub fn HouseId.title(self) -> Text {
  match self {
    :original(index) => levels.all[index].title
    :new(size, number) => "{size.title} {number}"
  }
}

pub fn HouseId.par(self) -> Int {
  match self {
    :original(index) => levels.all[index].par
    :new(size, _) => size.par
  }
}

// There's none after house 14, or after number 365.
pub fn HouseId.next(self) -> HouseId? {
  match self {
    :original(index) => :original(try Index.of(index + 1))
    :new(size, number) => :new(size, try Number.of(number + 1))
  }
}

// Only digits make a number, so there's none for "2.5" or "+2".
pub fn parse_number(text: Str) -> Number? { Number.of(try text.parse_digits(10)) }

// What a link calls this house, such as "villa-12", or "6" for one of the fourteen.
pub fn HouseId.link_name(self) -> Text {
  match self {
    :original(index) => "{index + 1}"
    :new(size, number) => "{size.name}-{number}"
  }
}

pub fn from_link_name(name: Str) -> HouseId? {
  // Anyone can write a link.
  claim never panics

  (first, rest) = name.cut('-')
  digits = rest else return :original(try Index.of(try parse_number(first) - 1))
  :new(try HouseSize.from_name(first.lower_ascii()), try parse_number(digits))
}

pub proof fn a_link_opens_its_own_house(id: HouseId) { claim from_link_name(id.link_name()) == id }

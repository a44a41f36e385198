// The page's address, which names the open house, and any words that were sent with it.
import browser
import router
import ./catalog { HouseId }
import ./rules/sending
import ./rules/turn { Turn }

// What the page has to say about the link that opened it.
pub table Notice | message: Str                        | is_refusal: Bool {
  no_such_house  | "There's no such house."            | true
  unfit_words    | "Those words don't fit this house." | true
  sent_words     | "These words were sent to you."     | false
}

// Capitals don't matter, even in the word "house".
fn parameter(name: Str) -> Text? {
  URLSearchParams(window.location.search.lower_ascii()).get(name)
}

pub fn house() -> HouseId? { catalog.from_link_name(try parameter("house")) }

// There are none unless the address names a house, and has words that fit it.
pub fn sent_turns() -> List<Turn> {
  (some(id), some(words)) = (house(), parameter("words")) else return []
  sending.turns_from(id.level().house(), words)
}

pub fn notice() -> Notice? {
  if parameter("house") is none { return none }
  if house() is none { return :no_such_house }
  if parameter("words") is none { return none }
  if sent_turns().is_empty() { :unfit_words } else { :sent_words }
}

fn query(id: HouseId, turns: [Turn]) -> Href {
  if turns.is_empty() { return "?house={id.link_name()}" }
  "?house={id.link_name()}&words={sending.link_text(turns)}"
}

pub fn link_to(id: HouseId, turns: [Turn]) -> Text {
  "{window.origin}{window.location.pathname}{query(id, turns)}"
}

pub fn show(id: HouseId, turns: [Turn]) {
  if window.location.href != link_to(id, turns) { router.replace(query(id, turns)) }
}

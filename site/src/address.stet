// The page's address, which names the open house.
import browser
import router
import ./catalog { HouseId }

// What the address has for a house, if anything. Capitals don't matter, even in the word "house".
pub fn house_name() -> Text? {
  URLSearchParams(window.location.search.lower_ascii()).get("house")
}

pub fn house() -> HouseId? { catalog.from_link_name(try house_name()) }

pub fn link_to(id: HouseId) -> Text {
  "{window.origin}{window.location.pathname}?house={id.link_name()}"
}

pub fn show(id: HouseId) {
  if window.location.href != link_to(id) { router.replace("?house={id.link_name()}") }
}

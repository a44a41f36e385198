// The page's address, which names the open house.
import browser
import router
import ./catalog { HouseId }

// What the address has for a house, if anything. Capitals don't matter, even in the word "house".
pub fn house_name() -> Text? {
  URLSearchParams(window.location.search.lower_ascii()).get("house")
}

pub fn house() -> HouseId? { catalog.from_link_name(try house_name()) }

pub fn show(id: HouseId) {
  if not router.url.ends_with("?house={id.link_name()}") {
    router.replace("?house={id.link_name()}")
  }
}

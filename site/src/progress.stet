// What's remembered between visits, as the rest of the page sees it: what's on the device, with any
// wins and words that it has refused laid on top. saving/ has how it's kept.
import ./catalog { HouseId }
import ./rules/resuming { KeptWord, resume }
import ./rules/turn { Turn }
import ./saving/device
import ./saving/retrying
import ./saving/scores { Progress }

pub fn record_visit(id: HouseId) { retrying.save(:visit(id)) }

pub fn record_win(id: HouseId, words: Int) { retrying.save(:win(id, words)) }

pub fn record_words(id: HouseId, words: [KeptWord]) { retrying.save(:words(id, words)) }

// Takes in whatever other tabs have saved.
pub fn catch_up() { retrying.catch_up() }

pub fn last_opened() -> HouseId { device.last_opened() }

live counted = with_refused_wins()

fn with_refused_wins() -> Progress {
  var progress = device.progress
  for it in retrying.refused {
    if it.change is :win(id, words) { progress.add_win(id, words) }
  }

  progress
}

pub fn best(id: HouseId) -> Int? { @counted.best(id) }

pub fn has_star(id: HouseId) -> Bool { best(id) == id.par() }

pub live solved_count = catalog.originals.count(id => best(id) is not none)

fn kept_words(id: HouseId) -> List<KeptWord> {
  for it in retrying.refused {
    if it.change is :words(house, words) and house == id { return words }
  }

  device.words_for(id)
}

pub fn kept_turns(id: HouseId) -> List<Turn> { resume(id.level().house(), kept_words(id)) }

// Words that are stale or damaged don't count, since the house would open at its start.
pub fn is_half_played(id: HouseId) -> Bool {
  not kept_words(id).is_empty() and not kept_turns(id).is_empty()
}

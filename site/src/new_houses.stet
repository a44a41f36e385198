// The new houses' part of the list of houses.
import ./catalog { HouseId, HouseSize, last_number }
import ./game
import ./progress

pub view NewHouses(on.choose: HouseId) {
  live half_played =
    HouseSize.all.flat_map(size => size.houses()).filter(id => progress.is_half_played(id))

  <section class="new-houses">
    <h3>"New houses"</h3>
    <div class="sizes">
      for size in HouseSize.all { <SizeCard size={size} on.choose={on.choose(value)}/> }
    </div>
    if not @half_played.is_empty() {
      <div class="half-played" role="group" aria-label="Half played">
        <span>"Half played:"</span>
        for id in @half_played key id.title() {
          <button aria-current={id == game.house_id} on.click={on.choose(id)}>{id.title()}</button>
        }
      </div>
    }
  </section>
}

view SizeCard(size: HouseSize, on.choose: HouseId) {
  var typed = ""
  var is_refused = false
  live houses = size.houses()
  live unsolved = @houses.filter(id => progress.best(id) is none)
  live stars = @houses.count(id => progress.has_star(id))

  fn open_typed() {
    number = catalog.parse_number(@typed.trim())
    @is_refused = number is none
    on.choose(:new(size, number else return))
  }

  <div class="size" role="group" aria-label="{size.title}s">
    <button
      class="primary"
      disabled={@unsolved.is_empty()}
      on.click={if @unsolved.first() is some(id) { on.choose(id) }}
    >
      {size.title}
    </button>
    <form on.submit={open_typed()}>
      <input
        inputmode="numeric"
        autocomplete="off"
        placeholder="1–{last_number}"
        aria-label="{size.title} number"
        aria-invalid={@is_refused}
        value={edit @typed}
        on.input={@is_refused = false}
      />
      <button aria-label="Open this {size.name}">"Open"</button>
    </form>
    <small class="tally">
      "{size.rooms} rooms. {@houses.size - @unsolved.size} solved, {@stars} with a star."
    </small>
    if @is_refused {
      <small role="alert">"Choose a number from 1 to {last_number}."</small>
    }
  </div>
}

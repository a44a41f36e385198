// The list of houses to choose from.
import ./catalog { HouseId }
import ./game
import ./levels { Level }
import ./new_houses { NewHouses }
import ./picture/paint { squares }
import ./picture/rooms
import ./picture/space { corners }
import ./progress

pub view Street(on.choose: HouseId) {
  <NewHouses on.choose={on.choose(value)}/>
  <h3>"The fourteen"</h3>
  <p>
    "You've solved {progress.solved_count} of {levels.all.size}. A star marks the fewest words possible."
  </p>
  <div class="street">
    for index, level in levels.all key index {
      id = HouseId.original(index)
      <button
        class="plain"
        class.is-solved={progress.best(id) is not none}
        aria-current={id == game.house_id}
        on.click={on.choose(id)}
      >
        <Thumbnail level={level}/>
        <strong>"{index + 1}. {level.title}"</strong>
        <small>{standing(id)}</small>
        if progress.is_half_played(id) { <span class="mark">"Half played"</span> }
      </button>
    }
  </div>
}

fn standing(id: HouseId) -> Text {
  words = progress.best(id) else return id.par().with_noun("word", "words")
  star = if progress.has_star(id) { "★ " } else { "" }
  "{star}Out in {words}"
}

view Thumbnail(level: Level) {
  live plan = level.house().plan
  live far = corners(@plan).1

  <svg viewBox="-0.5 -0.5 {@far.x + 2.0} {@far.y + 2.0}" aria-hidden="true">
    <path fill="#3b2b4a" d={squares(@plan.indoors(), reach: 1.0)}/>
    <path fill="#7d4d38" d={squares(@plan.spots_of(:stair))}/>
    <path fill="#ffd479" d={squares(@plan.spots_of(:front_door))}/>
    for room in @plan.rooms() {
      <path fill={rooms.color(room)} d={squares(@plan.spots_of(:space(room)))}/>
    }
  </svg>
}

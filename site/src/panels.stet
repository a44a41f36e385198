// The words and buttons around the canvas.
import icons { Icon }
import ./game
import ./keys
import ./levels
import ./picture/rooms
import ./progress
import ./share
import ./sound
import ./wording

pub view Story() {
  <section class="story">
    <p class="eyebrow">
      match game.house_id {
        :original(index) => "House {index + 1} of {levels.all.size}"
        :new(size, _) => "A house of {size.rooms} rooms"
      }
    </p>
    <h2>{game.level.title}</h2>
    <p class="note">{note()}</p>
    <Compass/>
    <WordsRead/>
  </section>
}

// A best takes the place of a new house's note, so that winning doesn't push the house down.
fn note() -> Text {
  if game.house_id is :original(_) { return game.level.note }
  best = progress.best(game.house_id) else return game.level.note
  star = if progress.has_star(game.house_id) { "★ " } else { "" }
  "{star}Your best is {best} words."
}

view Compass() {
  <ul class="compass" aria-label="Which way each room falls">
    for room in game.house.plan.rooms() {
      down = game.house.gravity(room)
      <li>
        <b style.background-color={rooms.color(room)} role="img" aria-label={down.name}>
          {down.arrow}
        </b>
        " {room.title}"
      </li>
    }
  </ul>
}

view WordsRead() {
  <p class="eyebrow par">"It can be done in {game.level.par.with_noun("word", "words")}"</p>
  <ol class="words-read" aria-label="Words read">
    for i, past in game.played key i {
      <li style.border-color={rooms.color(past.room)}>"{past.word} {past.line.direction.arrow}"</li>
    }
    for _slot in game.played.size..game.level.par { <li class="blank" aria-hidden="true"></li> }
  </ol>
}

pub view Controls(on.houses, on.rules) {
  if not game.played.is_empty() {
    <button class="send" on.click={share.copy_link(game.played)}>
      <Icon name={icons.send}/>"Send these words"
    </button>
  }
  <div class="controls">
    <button disabled={not game.can_undo} on.click={game.take_back()}>
      <Icon name={icons.undo_2}/>"Undo"
    </button>
    <button disabled={game.played.is_empty()} on.click={game.start_over()}>
      <Icon name={icons.rotate_ccw}/>"Restart"
    </button>
    <button disabled={game.is_won} on.click={game.ask_for_hint()}>
      <Icon name={icons.lightbulb}/>"Hint"
    </button>
    <button on.click={on.houses()}><Icon name={icons.house}/>"Houses"</button>
    <button on.click={share.copy_link([])}><Icon name={icons.share_2}/>"Share"</button>
    <button on.click={on.rules()}><Icon name={icons.book_open}/>"Rules"</button>
    <button aria-pressed={sound.is_on} on.click={sound.toggle()}>
      <Icon name={if sound.is_on { icons.volume_2 } else { icons.volume_x }}/>"Sound"
    </button>
  </div>
}

pub view Prompt(on.onward) {
  <div class="prompt">
    <p
      role="status"
      class.is-refusal={game.refusal is not none or game.link_notice?.is_refusal == true}
    >
      {message()}
    </p>
    if game.is_over {
      <button id="onward" class="onward" on.mount={keys.focus_onward()} on.click={on.onward()}>
        if game.house_id.next() is none {
          "See all houses"
        } else {
          "Next house"<Icon name={icons.arrow_right}/>
        }
      </button>
    }
  </div>
}

fn message() -> Text {
  if game.link_notice is some(notice) { return notice.message }
  if game.preview is some(next) { return wording.promise(next) }
  if game.selected is some(line) { return "{wording.spelled(game.house, line)}…" }
  if game.refusal is some(reason) { return wording.refusal(reason) }
  if game.hint is some(given) { return wording.hint(game.house, given) }
  last = game.played.last() else return "Drag along a word, or tap its first and last letters."
  if game.is_falling { return "{last.word} {last.line.direction.arrow}" }
  if game.is_won {
    return "Out in {game.played.size.with_noun("word", "words")}, and still asleep."
  }

  if game.is_stuck { return "There are no words left. Undo, and try another way." }
  wording.outcome(last)
}

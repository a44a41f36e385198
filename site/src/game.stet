// The state of the game that's being played.
import router
import extra/undo { History }
import ./address
import ./catalog { HouseId }
import ./hints { Hint }
import ./picture/replay { Replay, duration, landings }
import ./picture/space { corners, middle }
import ./progress
import ./rules/grid { Direction, Line, Spot }
import ./rules/resuming { words_of }
import ./rules/turn as turns { Refusal, Turn, letters_on, play, readable_lines }
import ./selection as selecting { Selection }
import ./sound

pub var house_id = address.house() else progress.last_opened()

// A link's words stay in the address, and aren't saved over the player's own, until they're
// changed.
var sent = address.sent_turns()

pub var played = if @sent.is_empty() { progress.kept_turns(@house_id) } else { @sent }
var history = history_of(@played)
var selection = Selection.idle

// The square that the keyboard is on. There's none until the keyboard is used.
pub var cursor: Spot? = none

// Why the last line was refused, until the player does something else.
pub var refusal: Refusal? = none

// What there is to say about the link that opened the page, until the player does something.
pub var link_notice = address.notice()

pub var hint: Hint? = none

// The time since the last word was read. It stops at `long_ago`, when all of its effects are over.
var seconds = long_ago
const long_ago = 60.0

pub live level = @house_id.level()
live first_house = @level.house()
pub live house = @played.last()?.fall.house else @first_house
pub live is_won = @house.is_cat_out()
pub live is_stuck = not @is_won and readable_lines(@house).is_empty()
pub live is_falling = @played.last() is some(last) and @seconds < duration(last)
pub live is_over = @is_won and not @is_falling
pub live can_undo = @history.can_undo()
pub live selected = @selection.line(@house)

// What would happen if the selected line were read.
pub live preview = turn_if_read()

// Each turn was played in the house that the one before it left, through any undo or change of
// house, so the rules that are proved of `play` hold of the whole game.
tested claim every i, turn in @played {
  before = @played.get(i - 1)?.fall.house else @first_house
  not before.is_cat_out() and ((play(before, turn.line) == turn) catch _ { false })
}

// Neither a selection nor a hint outlives the blocks that it was on.
tested claim if @selected is some(line) { letters_on(@house, line) is not none }
tested claim if @hint?.revealed() is some(line) { letters_on(@house, line) is not none }

// Space presses at the cursor, so that's where the page has to be showing what a press would do.
tested claim if @cursor is some(spot) and @selection is :marked(_, pointer) { pointer == spot }

// The address never has other words than those that are listed, or a reload would lose the place.
tested claim @sent.is_empty() or @sent == @played

// The house of a link counts as opened.
task record_link {
  if address.house() is some(id) and id != progress.last_opened() { progress.record_visit(id) }
}

task keep_address {
  restart on @house_id, @sent, router.url

  address.show(@house_id, @sent)
}

fn turn_if_read() -> Turn? {
  play(@house, try @selected) catch _ { return none }
}

pub fn last_replay() -> Replay? {
  before = @played.get(@played.size - 2)?.fall.house else @first_house
  Replay { before, turn: try @played.last(), seconds: @seconds }
}

pub fn advance(elapsed: F64) {
  later = min(@seconds + elapsed, long_ago)
  if @is_falling and @played.last() is some(last) {
    if landings(last, later) > landings(last, @seconds) { sound.landing() }
    if @is_won and later >= duration(last) { sound.lullaby() }
  }

  @seconds = later
}

pub fn press(spot: Spot) {
  // A player who's ahead of the animation doesn't have to wait for it.
  if @is_falling and @played.last() is some(last) { advance(duration(last)) }
  if @is_won { return }
  @refusal = none
  @link_notice = none
  @selection.press(@house, spot)
  if @selected is some(line) { sound.letter(line.length) }
}

// While the cursor shows, a selection follows it, and not the mouse. A click or a drag hides it.
pub fn point_at(spot: Spot) {
  before = @selected?.length
  @selection.move(@cursor else spot)
  if @selected is some(line) and before != line.length { sound.letter(line.length) }
}

pub fn release() {
  if @selection.release(@house) is some(line) { read_line(line) }
}

pub fn move_cursor(direction: Direction) {
  to = @cursor?.toward(direction) else return show_cursor()
  (low, high) = corners(@house.plan)
  if low.x <= middle(to).x <= high.x and low.y <= middle(to).y <= high.y { put_cursor(to) }
}

pub fn tap_cursor() {
  press(@cursor else return show_cursor())
  release()
}

// It starts where the cat did, since the cat may have left the house by now.
pub fn show_cursor() {
  put_cursor(@cursor else @first_house.pieces[@first_house.basket_index()].at)
}

fn put_cursor(spot: Spot) {
  @cursor = spot
  point_at(spot)
}

pub fn hide_cursor() { @cursor = none }

pub fn deselect() { @selection = :idle }

fn read_line(line: Line) {
  turn = play(@house, line) catch reason {
    @refusal = reason
    return
  }

  clear_marks_and_messages()
  @history.change(edit @played, it => it.push(turn))
  @seconds = 0.0
  sound.word(turn)
  if @is_won { progress.record_win(@house_id, @played.size) }
  keep_words()
}

pub fn ask_for_hint() {
  if @is_won { return }
  given = copy @hint
  clear_marks_and_messages()
  @hint = hints.next([@first_house] + @played.map(turn => turn.fall.house), given)
}

pub fn take_back() {
  clear_marks_and_messages()
  if @history.undo(edit @played) { keep_words() }
}

// Starting over can be undone too.
pub fn start_over() {
  clear_marks_and_messages()
  if @played.is_empty() { return }
  @history.change(edit @played, it => it.clear())
  keep_words()
}

pub fn open_house(id: HouseId) {
  clear_marks_and_messages()
  progress.catch_up()
  @house_id = id
  @sent = []
  @played = progress.kept_turns(id)
  @cursor = none
  @history = history_of(@played)
  progress.record_visit(id)
}

// Call this only after a change, or a key that does nothing could erase another tab's words.
fn keep_words() {
  @sent = []
  progress.record_words(@house_id, if @is_won { [] } else { words_of(@played) })
}

// Undo takes these back one at a time, as if they had just been played.
fn history_of(kept: [Turn]) -> History<List<Turn>> {
  var steps = History<List<Turn>>.new()
  for count in 0..kept.size { steps.record(kept[..count]) }

  steps
}

// Forgets the selection, the hint, the refusal and the link's notice, and ends any fall that's
// being shown. The words, the cursor and what can be undone all stay.
fn clear_marks_and_messages() {
  @selection = :idle
  @refusal = none
  @link_notice = none
  @hint = none
  @seconds = long_ago
}

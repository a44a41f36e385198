import ./board { Board }
import ./catalog { HouseId }
import ./game
import ./help { Help }
import ./keys
import ./panels { Controls, Prompt, Story }
import ./modal { Modal }
import ./progress
import ./share { BrowserCopier, Copier, ShareNotices }
import ./street { Street }

with Copier = BrowserCopier {}

type Topic = houses | rules

// The dialog that's open, if any.
var topic: Topic? = none

view Page() {
  <main
    class="game dark"
    on.keydown={keys.handle(event)}
    on.keydown.space={if keys.take_press(event) { keys.tap() }}
    on.keydown.enter={if keys.take_press(event) { press_enter() }}
  >
    <header class="masthead">
      <h1><em>"Down"</em>" Is Where You Read"</h1>
    </header>
    <Story/>
    <div class="stage"><Board/></div>
    <Prompt on.onward={go_on()}/>
    <Controls on.houses={show_houses()} on.rules={@topic = :rules}/>
    if @topic == :houses {
      <Modal title="Houses" on.close={@topic = none}>
        <Street on.choose={choose_level(value)}/>
      </Modal>
    }
    if @topic == :rules {
      <Modal title="How to play" on.close={@topic = none}><Help/></Modal>
    }
    <ShareNotices/>
  </main>
}

fn press_enter() {
  if game.is_over { go_on() } else { keys.tap() }
}

fn go_on() {
  if game.house_id.next() is some(next) { game.open_level(next) } else { show_houses() }
}

fn show_houses() {
  progress.catch_up()
  @topic = :houses
}

fn choose_level(id: HouseId) {
  // Picking the house that's already open is a way to close the list, and shouldn't lose any work.
  if id != game.house_id or game.is_won { game.open_level(id) }
  @topic = none
}

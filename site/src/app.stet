import ./board { Board }
import ./game
import ./keys
import ./panels { Controls, Prompt, Story }
import ./modal { Modal }
import ./street { Street }

var is_choosing = false

view Page() {
  <main class="game dark" on.keydown={keys.handle(event)}>
    <header class="masthead">
      <h1><em>"Down"</em>" Is Where You Read"</h1>
    </header>
    <Story/>
    <div class="stage"><Board/></div>
    <Prompt on.houses={@is_choosing = true}/>
    <Controls on.houses={@is_choosing = true}/>
    if @is_choosing {
      <Modal title="Houses" on.close={@is_choosing = false}>
        <Street
          on.choose={
            game.open_level(value)
            @is_choosing = false
          }
        />
      </Modal>
    }
  </main>
}

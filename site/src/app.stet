import ./board { Board }
import ./help { Help }
import ./keys
import ./modal { Modal }
import ./navigation
import ./panels { Controls, Prompt, Story }
import ./share { BrowserCopier, Copier, ShareNotices }
import ./street { Street }

with Copier = BrowserCopier {}

view Page() {
  <main
    class="game dark"
    on.keydown={keys.press_shortcut(event)}
    on.keydown.space={keys.press_space(event)}
    on.keydown.enter={keys.press_enter(event)}
  >
    <header class="masthead">
      <h1><em>"Down"</em>" Is Where You Read"</h1>
    </header>
    <Story/>
    <div class="stage"><Board/></div>
    <Prompt on.onward={navigation.go_on()}/>
    <Controls on.houses={navigation.show_houses()} on.rules={navigation.show_rules()}/>
    if navigation.topic == :houses {
      <Modal title="Houses" on.close={navigation.close_dialog()}>
        <Street on.choose={navigation.choose_house(value)}/>
      </Modal>
    }
    if navigation.topic == :rules {
      <Modal title="How to play" on.close={navigation.close_dialog()}><Help/></Modal>
    }
    <ShareNotices/>
  </main>
}

// Sending the open house to a friend, at its start or with the words that are listed.
import browser
import widgets/toasts
import ./address
import ./game
import ./modal { Modal }
import ./rules/turn { Turn }

// A test's browser never refuses to copy, so the clipboard is behind a port that a test can fake.
pub port Copier {
  copy_text(text: Str) within forever -> copied | refused
}

pub data BrowserCopier {}

pub BrowserCopier is Copier {
  fn copy_text(self, text: Str) -> Copier.copy_text {
    if await Clipboard.write(text) { :copied } else { :refused }
  }
}

// The link that the browser wouldn't copy.
var uncopied: Text? = none

pub action copy_link(turns: List<Turn>) {
  skip if running

  link = address.link_to(game.house_id, turns)
  if await Copier.copy_text(link) is :copied {
    toasts.show("Link copied.", kind: :success, duration: 3s)
  } else {
    @uncopied = link
  }
}

pub view ShareNotices() {
  <toasts.ToastList/>
  if @uncopied is some(link) {
    <Modal title="Share this house" on.close={@uncopied = none}>
      <label>
        "This browser wouldn't copy the link, so copy it from here."
        <input readonly autofocus value={link} on.mount={element.select()}/>
      </label>
    </Modal>
  }
}

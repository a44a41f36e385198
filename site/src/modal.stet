import icons { Icon }
import widgets/dialog { Dialog }

// A dialog with a heading and a button that closes it.
pub view Modal(title: Str, on.close, children: view()) {
  <Dialog class="modal" aria-label={title} on.close={on.close()}>
    <header>
      <h2>{title}</h2>
      <button class="ghost icon" aria-label="Close" on.click={on.close()}>
        <Icon name={icons.x}/>
      </button>
    </header>
    children()
  </Dialog>
}

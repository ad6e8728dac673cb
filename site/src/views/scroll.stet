// A dialog on the page's own paper, with a title and a button that closes it.
import icons { Icon }
import widgets/dialog

pub view Scroll(title: Str, on.close, children: view()) {
  <dialog.Dialog class="scroll" aria-label={title} on.close={on.close()}>
    <div class="contents">
      <header>
        <h2>{title}</h2>
        <button class="ghost icon" aria-label="Close" on.click={on.close()}>
          <Icon name={icons.x}/>
        </button>
      </header>
      children()
    </div>
  </dialog.Dialog>
}

// A ready draft's link, to copy or to play.
import browser
import icons { Icon }
import widgets/toasts
import ../puzzles/walk { Walk }
import ../state/address

action copy_link(link: Text) {
  skip if running

  if await Clipboard.write(link) {
    toasts.show("The link has been copied.")
  } else {
    toasts.show("This browser wouldn't copy the link. Select it, and copy it by hand.")
  }
}

pub view Sharing(walk: Walk) {
  var page = window.location.origin + window.location.pathname
  live link = "{@page}{address.link_to(walk)}"

  <div class="row">
    <a class="button primary" href={address.link_to(walk)}><Icon name={icons.play}/>"Play it"</a>
    <button on.click={copy_link(@link)}><Icon name={icons.link}/>"Copy link"</button>
    <p class="link">{@link}</p>
  </div>
}

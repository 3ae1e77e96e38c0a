// Copies a link to the same chart and commission, to send to a friend.
import browser
import icons { Icon }
import widgets/toasts
import ../game

pub view Challenge() {
  <button class="ghost" on.click={await copy_link()}>
    <Icon name={icons.link}/>"Dare a friend"
  </button>
}

fn copy_link() {
  home = "{window.location.origin}{window.location.pathname}"
  link = "{home}?chart={game.order.number}&shape={game.order.commission.name}"
  if await Clipboard.write(link) {
    toasts.show("Copied a link to this chart and commission.", kind: :success)
  } else {
    toasts.show("This browser wouldn't copy the link, which is {link}", duration: 0s)
  }
}

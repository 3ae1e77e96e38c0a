// Copies a link to the same game, to send to a friend.
import browser
import icons { Icon }
import widgets/toasts

// `subject` says what the link's query leads to.
pub view Dare(query: Str, subject: Str, ...button) {
  <button on.click={await copy_link(query, subject)} ...>
    <Icon name={icons.link}/>"Dare a friend"
  </button>
}

fn copy_link(query: Str, subject: Str) {
  link = "{window.location.origin}{window.location.pathname}?{query}"
  if await Clipboard.write(link) {
    toasts.show("Copied a link to {subject}.", kind: :success)
  } else {
    toasts.show("This browser wouldn't copy the link, which is {link}", duration: 0s)
  }
}

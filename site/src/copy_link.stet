// The button that copies a link to the piece.
import browser
import icons { Icon }
import widgets/toasts
import ./links

pub view CopyLink() {
  <button class="small" on.click={await copy_address()}>
    <Icon name={icons.link}/>"Copy link"
  </button>
}

fn copy_address() {
  links.update_address()
  if await Clipboard.write(window.location.href) {
    toasts.show("Copied a link to this flower.", kind: :success)
  } else {
    toasts.show("This browser wouldn't copy the link, but it's in the address bar.", kind: :warning)
  }
}

// Sends a design to someone, in a link that holds all of it.
import browser
import icons { Icon }
import router
import widgets/toasts
import ../design/link
import ../studio

task open_link {
  restart on router.fragment()

  if router.fragment().is_empty() { return }
  if link.decode(router.fragment()) is some(design) {
    studio.visit(design)
    toasts.show("This window came in the link. Undo goes back to your own.")
  } else {
    studio.end_visit()
    toasts.show("That link is damaged, so this is your own window.", kind: :error)
  }

  // Left in the address, the link would come back over any changes at the next reload.
  router.replace("./")
}

action copy_link() {
  skip if running

  page = router.url.cut('#').0
  if await Clipboard.write("{window.origin}{page}#{link.encode(studio.design)}") {
    toasts.show("A link to this window has been copied.", kind: :success)
  } else {
    toasts.show("This browser wouldn't copy the link.", kind: :error)
  }
}

pub view ShareButton() {
  <button on.click={copy_link()}><Icon name={icons.link}/>"Copy link"</button>
}

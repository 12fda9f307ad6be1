// Shares a design by a link, and opens the link that someone else has shared.
import router
import widgets/toasts
import ./keeping
import ./notation
import ./workshop

task open_link {
  restart on router.fragment()

  if router.fragment().is_empty() { return }
  match notation.parse(router.fragment()) {
    some(design) => workshop.open_unsaved(design)
    none => toasts.show("That link's design is damaged, so it wasn't opened.", kind: :warning)
  }
}

pub action share() {
  skip if running

  link = keeping.link_to(workshop.design)
  if await Clipboard.write(link) {
    toasts.show("A link to this design has been copied.", kind: :success)
  } else {
    toasts.show("Copy this link to share the design: {link}", duration: 0s)
  }
}

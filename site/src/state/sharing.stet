// Links that carry a whole sheet.
import browser
import router
import widgets/toasts
import ../lessons/document { Document, most_shared_claims, most_shared_steps }
import ./shelf
import ./work

pub action copy_link() {
  skip if running

  shared = work.document
  if not shared.is_shareable() {
    toasts.show(
      "A link holds up to {most_shared_steps} steps and {most_shared_claims} claims.",
      kind: :warning,
    )
  } else if await Clipboard.write("{window.origin}{router.url.cut('#').0}#{shared.to_fragment()}") {
    shelf.note_link(shared)
    toasts.show("Copied a link to this sheet.", kind: :success)
  } else {
    toasts.show("This browser wouldn't copy the link.", kind: :error)
  }
}

task open_link {
  run while not shelf.is_loading
  restart on router.fragment()

  if router.fragment().is_empty() { return }
  if Document.from_fragment(router.fragment()) is some(shared) {
    work.open_document(shared.received(shelf.is_own(shared, work.document)))
    toasts.show("Opened a shared sheet. Undo brings back your own.")
  } else {
    toasts.show("That link doesn't hold a sheet. It may have been cut short.", kind: :error)
  }

  // Otherwise a reload would open the link again, over whatever had been done since.
  router.replace("#")
}

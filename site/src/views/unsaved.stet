// The message that moves aren't saved. A dialog hides the page's, and so draws its own.
import ../desk

pub view Unsaved() {
  if desk.has_unsaved_moves or desk.is_disk_refusing {
    <p class="unsaved alert danger" role="alert">
      if desk.has_unsaved_moves {
        "Your latest moves aren't saved, and will be lost if this tab is closed or reloaded. "
      } else {
        "Your latest moves aren't saved to disk, and may be lost if the browser crashes. "
      }
      "The browser's storage may be full or blocked."
    </p>
  }
}

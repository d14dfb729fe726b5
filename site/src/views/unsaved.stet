// The message that moves aren't saved. A dialog hides the page's, and so draws its own.
import ../desk

pub view Unsaved() {
  if desk.has_unsaved_moves {
    <p class="unsaved alert danger" role="alert">
      "Your latest moves aren't saved, and will be lost if this tab is closed or reloaded. "
      "The browser's storage may be full or blocked."
    </p>
  }
}

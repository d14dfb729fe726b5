// The message that moves aren't saved. A dialog hides the page's, and so draws its own.
import ../disk_trial
import ../saving

pub view Unsaved() {
  if saving.has_unsaved_moves or disk_trial.has_failed {
    <p class="unsaved alert danger" role="alert">
      if saving.has_unsaved_moves {
        "Your latest moves aren't saved, and will be lost if this tab is closed or reloaded. "
      } else {
        "Your latest moves aren't saved to disk, and may be lost if the browser crashes. "
      }
      "The browser's storage may be full or blocked."
    </p>
  }
}

// How to play, and the archivist's hints.
import widgets/dialog
import ../desk
import ../moves
import ../rules/hints
import ../rules/inquiry { Inquiry }
import ./unsaved { Unsaved }

pub view HowToPlay() {
  <ol class="steps">
    <li>
      <b>"Request a page. "</b>
      "Work out a town and a year from the labels and the clerks' remarks. "
      "You have {inquiry.allowance} requests, and {desk.room.enough_requests} are enough."
    </li>
    <li>
      <b>"Find your family. "</b>
      "Clerks misspell surnames, and strangers share them. Go by ages, trades and companions."
    </li>
    <li>
      <b>"Pin the record. "</b>
      "Choose a name to compare it with your chain. The pin holds only if no namesake fits."
    </li>
  </ol>
}

pub view Help(on.close) {
  var hinted_game: Inquiry? = none

  // A hint holds only for the game that paid for it, and another tab may have changed that.
  live given_hint: Text? = if @hinted_game == desk.game {
    hints.hint(desk.puzzle, desk.game)
  } else {
    none
  }

  fn ask() {
    @hinted_game = moves.note_hint()
    Window.focus("hint")
  }

  <dialog.Dialog class="help" aria-labelledby="help-title" on.close={on.close()}>
    <h2 id="help-title" tabindex="-1" autofocus>"How to trace a family"</h2>
    <HowToPlay/>
    <p class="customs">
      "In these countries, an age is the one that's reached in that year, a trade is for life, and "
      "nobody takes a new name on marrying."
    </p>
    <p class="customs">
      "A blotted age or trade that your chain gives elsewhere is pencilled in grey, and can rule out "
      "a stranger, though only ink proves a pin."
    </p>
    if @given_hint is some(text) { <p id="hint" class="handwritten" tabindex="-1">{text}</p> }
    <Unsaved/>
    <footer>
      if not desk.game.is_solved() {
        <button disabled={@given_hint is not none} on.click={ask()}>"Take a hint"</button>
      }
      <button class="primary" on.click={on.close()}>"Back to the search"</button>
    </footer>
  </dialog.Dialog>
}

// It's shown whether or not the case can still be won, since saying which would be a hint.
pub view OutOfRequests() {
  <div class="spent" role="status">
    <p>"That was your last request. You can still pin from your pages and the letters."</p>
    <button on.click={moves.start_again()}>"Start again"</button>
  </div>
}

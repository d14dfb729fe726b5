// The dialog for taking another suitcase, or starting this one again.
import widgets/dialog
import ../desk
import ../rules/deal
import ../rules/save { Save }

table State | title: Str {
  waiting   | "not begun"
  begun     | "begun"
  returned  | "returned"
}

fn state_of(saved: Save) -> State {
  if saved.says_solved() { return :returned }
  if saved.pages.is_empty() { :waiting } else { :begun }
}

pub view Shelf(on.close) {
  <dialog.Dialog class="shelf" aria-labelledby="shelf-title" on.close={on.close()}>
    <hgroup>
      <h2 id="shelf-title">"The shelves"</h2>
      <p>
        "Each number is a different family, and is the same for a friend. Your progress on each is kept."
      </p>
    </hgroup>
    <div class="racks">
      for number in 1..=deal.case_count {
        state = state_of(desk.save_for(number))
        <button
          class="plain case {state.name}"
          aria-label="No. {number}, {state.title}"
          aria-pressed={number == desk.number}
          autofocus={number == desk.number}
          on.click={
            desk.take_down(number)
            on.close()
          }
        >
          "{number}"
        </button>
      }
    </div>
    <footer>
      for state in State.all { <span class="key {state.name}">{state.title}</span> }
      <button
        class="end"
        on.click={
          desk.start_again()
          on.close()
        }
      >
        "Start No. {desk.number} again"
      </button>
      <button on.click={on.close()}>"Close"</button>
    </footer>
  </dialog.Dialog>
}

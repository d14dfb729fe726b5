// The dialog for taking another suitcase, or starting this one again.
import icons { Icon }
import widgets/dialog
import ../desk
import ../moves
import ../rules/deal { Room }
import ../rules/inquiry { Inquiry }
import ../rules/save { Save }
import ./unsaved { Unsaved }

table State | title: Str {
  waiting   | "not begun"
  begun     | "begun"
  returned  | "returned"
}

fn state_of(saved: Save, is_disproved: Bool) -> State {
  if saved.says_solved() and not is_disproved { return :returned }
  if saved.pages.is_empty() { :waiting } else { :begun }
}

pub view Shelf(on.close) {
  var false_wins = Set<Int>()

  // A case has to be dealt before its save can be judged, and all of them would take seconds. So
  // the shelves open on what the saves say, and each win is then checked in turn.
  task check_wins {
    restart on desk.saves

    @false_wins = Set()
    for number in 1..=deal.case_count {
      if not desk.save_for(number).says_solved() { continue }
      await sleep(20ms)
      if not Inquiry.resume(deal.deal(number).people, desk.save_for(number)).is_solved() {
        @false_wins.add(number)
      }
    }
  }

  <dialog.Dialog class="shelf" aria-labelledby="shelf-title" on.close={on.close()}>
    <hgroup>
      <h2 id="shelf-title">"The shelves"</h2>
      <p>
        "Each number is a different family, and is the same for a friend. Your progress on each is kept."
      </p>
    </hgroup>
    <Unsaved/>
    <Racks room={:front} false_wins={@false_wins} on.choose={on.close()}/>
    <hgroup>
      <h3>"The back room"</h3>
      <p>"Harder cases: lives vary, some remarks are vague, and no letter stands out."</p>
    </hgroup>
    <Racks room={:back} false_wins={@false_wins} on.choose={on.close()}/>
    <footer>
      for state in State.all {
        <span class="key">
          <span class="case {state.name}"><Mark state={state}/></span>{state.title}
        </span>
      }
      <button
        class="end"
        on.click={
          moves.start_again()
          on.close()
        }
      >
        "Start No. {desk.number} again"
      </button>
      <button on.click={on.close()}>"Close"</button>
    </footer>
  </dialog.Dialog>
}

// Each room scrolls by itself, so the back room is in view from the start.
view Racks(room: Room, false_wins: Set<Int>, on.choose) {
  <div class="racks {room.name}">
    for number in room.numbers() {
      state = state_of(desk.save_for(number), false_wins.has(number))
      <button
        class="plain case {state.name}"
        aria-label="No. {number}, {state.title}"
        aria-pressed={number == desk.number}
        autofocus={number == desk.number}
        on.click={
          moves.take_down(number)
          on.choose()
        }
      >
        "{number}"<Mark state={state}/>
      </button>
    }
  </div>
}

// Not everyone sees the leather's color, so each state has a shape too.
view Mark(state: State) {
  match state {
    :waiting => {}
    :begun => <Icon name={icons.bookmark} class="mark filled"/>
    :returned => <Icon name={icons.check} class="mark"/>
  }
}

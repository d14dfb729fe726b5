// The parts of a record that several views show.
import ../desk
import ../hand
import ../rules/clerks { Clerk }
import ../rules/population { Mention }
import ../rules/records { Line }

// A name is a button for as long as its record could be pinned.
pub view Name(mention: Mention, line: Line) {
  if desk.game.is_pinned(mention.record) {
    <span class="pinned-name">{line.name()}</span>
  } else if desk.game.is_solved() {
    {line.name()}
  } else {
    <button class="plain name" aria-haspopup="dialog" on.click={hand.pick_up(mention)}>
      {line.name()}
    </button>
  }
}

pub view AgeOf(line: Line) {
  match line.age {
    some(age) => if line.blot is some(:age) { <Pencilled mark="{age}"/> } else { "{age}" }
    none => <InkBlot/>
  }
}

pub view TradeOf(line: Line) {
  match line.trade {
    some(trade) => if line.blot is some(:trade) {
      <Pencilled mark={trade.name}/>
    } else {
      "{trade.name}"
    }
    none => if line.is_too_young_to_work() { "—" } else { <InkBlot/> }
  }
}

// A screen reader hears the mark as part of the blot's label, and so only once.
view Pencilled(mark: Str) {
  <span class="pencilled">
    <InkBlot label="blotted out, pencilled {mark}"/>
    <span class="pencil" aria-hidden="true">{mark}</span>
  </span>
}

view InkBlot(label: Str = "blotted out") {
  <svg class="blot" viewBox="0 0 40 20" role="img" aria-label={label}>
    <path d="M5 9C2 3 11 2 14 5c3-6 9-4 10-1 7-3 12 2 8 6 5 5-3 9-8 6-3 5-9 3-10 0-6 3-14-3-9-7z"/>
    <circle cx="37" cy="4" r="1.6"/>
    <circle cx="2" cy="17" r="1.2"/>
  </svg>
}

pub view Habits(clerk: Clerk) {
  for i, habit in clerk.habits key i {
    if i > 0 { " and " }
    <b class="letters-written">{habit.writes}</b>" for "<b class="letters-written">{habit.sees}</b>
  }
}

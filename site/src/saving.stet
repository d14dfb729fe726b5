// Keeps the player's progress in the browser. Of these saves, the first that exists wins:
//
// 1. The moves that this tab couldn't write, which the next save that works includes.
// 2. Today's text, in the area :unsent. Of the browser's areas, only that one outlasts a crash.
// 3. The text that an earlier release left in :local, which is never changed.
// 4. An empty desk, with No. 1 on it.
//
// A damaged text keeps its place in that order, and gives what can be salvaged of it.
import json
import storage
import ./hand
import ./rules/progress { Progress }
import ./rules/salvage { Salvage }

const storage_key = "progress"

// Only this slot writes. It has saves 1 and 4, and save 2 if that's sound. A comparison may make no
// sense once another tab has moved, so that ends it.
live slot = storage.slot(
  storage_key,
  Progress {},
  area: :unsent,
  shows_notice: false,
  on.outside_change: hand.put_down(),
)

// The slot refuses a text with any bad value in it, which makes it keep a copy before it saves over
// that text. So the good games are taken from this second view of the same text.
live todays_text = storage.slot(
  storage_key,
  "",
  from_text: as_it_is,
  area: :unsent,
  on.outside_change: heed_text_change(),
)

live earlier_releases_text = storage.slot(
  storage_key,
  "",
  from_text: as_it_is,
  area: :local,
  on.outside_change: heed_text_change(),
)

fn as_it_is(saved: Str) -> Text? { saved }

// What the browser has stored, which is the first of saves 2, 3 and 4.
type Stored = in_slot | from_earlier_release(Progress) | damaged(Salvage)

live stored: Stored = if @slot.is_unreadable {
  :damaged(Salvage.from_text(@todays_text.value))
} else if @todays_text.found is none and @earlier_releases_text.found is some(text) {
  read_earlier_release(text)
} else {
  :in_slot
}

fn read_earlier_release(text: Str) -> Stored {
  sound = json.try_decode<Progress>(text) else return :damaged(Salvage.from_text(text))
  :from_earlier_release(sound)
}

// The save that wins, unless the slot has it. Only a move puts it there, since after a crash the
// slot may look empty as the page opens.
live to_carry_over: Progress? = match @stored {
  _ if @has_unsaved_moves => none
  :in_slot => none
  :from_earlier_release(sound) => sound
  :damaged(salvaged) => salvaged.progress
}

pub live progress = @to_carry_over else @slot.value

pub live has_unsaved_moves = @slot.has_failed
pub live salvaged: Salvage? = if @stored is :damaged(salvaged) { salvaged } else { none }
pub live saved_text = @todays_text.found

// Every save goes through here, so that it starts from all that can be read of the newest text.
pub fn change<R: Owned>(make_change: pure fn(edit Progress) -> R) -> R {
  @slot.read_again()
  @todays_text.read_again()
  @earlier_releases_text.read_again()
  if @to_carry_over is some(winner) { @slot.set(winner) }
  @slot.change(make_change)
}

// The slot reports only the outside changes to its own text, and only those that it can read.
fn heed_text_change() {
  @slot.read_again()
  if @to_carry_over is not none { hand.put_down() }
}

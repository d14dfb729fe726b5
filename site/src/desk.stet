// The game in progress, and what the player is looking at.
import browser
import json
import storage
import widgets/dialog
import ./rules/atlas { Page }
import ./rules/deal { CaseNumber, Room }
import ./rules/evidence { Link, Verdict }
import ./rules/inquiry { Inquiry }
import ./rules/population { Mention }
import ./rules/progress { Progress }
import ./rules/salvage { Salvage }
import ./rules/save { Save }

pub table Screen | title: Str {
  suitcase       | "Suitcase"
  map            | "Map"
  pages          | "Pages"
  letters        | "Letters"
  clerks         | "Clerks"
}

// Of the browser's areas, only :unsent outlasts a crash. A comparison may make no sense once
// another tab has moved, so that ends it.
live slot = storage.slot(
  "progress",
  Progress {},
  area: :unsent,
  shows_notice: false,
  on.outside_change: put_down(),
)

// The slot keeps the moves that it couldn't write, and the next save that works includes them.
pub live has_unsaved_moves = @slot.has_failed

// The slot refuses a text with any bad value in it, which makes it keep a copy before it saves over
// that text. So the good games are taken from this second view of the same key, which never writes.
live text = storage.slot(
  "progress",
  "",
  from_text: as_it_is,
  area: :unsent,
  on.outside_change: heed_other_text(),
)

// Earlier releases saved in :local. That text is never changed, and counts until the slot has one.
// Only a move carries it over, since after a crash the slot may look empty as the page opens.
live old_text =
  storage.slot("progress", "", from_text: as_it_is, on.outside_change: heed_other_text())

live inherited: Text? = if @text.found is none { @old_text.found } else { none }
live old_progress: Progress? = json.try_decode<Progress>(try @inherited)

pub live salvaged: Salvage? = if @slot.is_unreadable {
  Salvage.from_text(@text.value)
} else if @inherited is some(inherited) and @old_progress is none {
  Salvage.from_text(inherited)
} else {
  none
}

// After a failed save, the slot has the moves that couldn't be written.
live stand_in: Progress? = if @slot.has_failed {
  none
} else if @salvaged is some(salvaged) {
  salvaged.progress
} else {
  @old_progress
}

live progress = @stand_in else @slot.value

fn as_it_is(saved: Str) -> Text? { saved }

// The slot reports only the outside changes to its own text, and only those that it can read.
fn heed_other_text() {
  @slot.read_again()
  if @stand_in is not none { put_down() }
}

// Every save goes through here, so that it starts from all that can be read of the newest text.
fn change<R: Owned>(make_change: pure fn(edit Progress) -> R) -> R {
  @slot.read_again()
  @text.read_again()
  @old_text.read_again()
  if @stand_in is some(mended) { @slot.set(mended) }
  @slot.change(make_change)
}

// Nothing reports a failure of :unsent's copy to the disk. So after each save, this sees whether
// the disk takes a file of the same size.
pub var is_disk_refusing = false

task try_the_disk {
  restart on @text.found

  saved = @text.found else return
  @is_disk_refusing = not await Storage.set_file("trial", File([saved], "trial"))
  _ = await Storage.set_file("trial", none)
}

pub live number = @progress.number
pub live room = deal.room_of(@number)
pub live saves = @progress.games
pub live puzzle = deal.deal(@number)
pub live game = Inquiry.resume(@puzzle.people, save_for(@number))
pub live route = @game.records().filter_map(record => @puzzle.people.stop(record)?.page.town)

pub var screen = Screen.suitcase
var chosen_page: Page? = none

// The line that the player has picked up, to compare with the chain.
pub var candidate: Mention? = none

// Another tab may have started the case again, and taken the chosen page away.
pub live open_page: Page? =
  @game.pages.first_where(page => page == @chosen_page) else @game.pages.last()

// Another suitcase opens at its own latest page.
task forget_chosen_page {
  restart on @number

  @chosen_page = none
}

pub fn save_for(case_number: Int) -> Save { @saves.get(case_number) else Save {} }

pub fn show(next: Screen) { @screen = next }

// The button that leads to a screen goes away with the old one, so this moves the focus too.
pub fn go_to(next: Screen) {
  show(next)
  Window.focus("screen")
  Window.scroll_into_view("top")
}

pub fn turn_to(page: Page) { @chosen_page = page }

pub fn request(page: Page) {
  (case_number, people) = (@number, @puzzle.people)
  is_held = change(it => it.play(case_number, people, (edit now) => now.request(page)))
  if not is_held { return }
  turn_to(page)
  go_to(:pages)
}

pub fn pick_up(mention: Mention) { @candidate = mention }

pub fn put_down() { @candidate = none }

pub fn pin(link: Link) -> Verdict? {
  (case_number, people) = (@number, @puzzle.people)
  change(it => it.play(case_number, people, (edit now) => now.pin(link)))
}

// The screen on which the search goes on.
pub live next_screen: Screen = match @game.latest().paper {
  :letter => :suitcase
  :entry(:childs_wedding) => :letters
  else => :map
}

pub fn go_on() {
  put_down()
  go_to(@next_screen)
}

pub fn take_down(case_number: CaseNumber) {
  change(it => it.number = case_number)
  go_to(:suitcase)
}

// The next suitcase along this room's shelves that hasn't gone home.
pub live next_number: CaseNumber? =
  unreturned(@room).first_where(it => it > @number) else unreturned(@room).first()

pub fn unreturned(within: Room) -> List<CaseNumber> {
  within.numbers().filter(it => not save_for(it).says_solved())
}

pub action start_again() {
  skip if running

  // Another tab could take down a different suitcase while the question is open.
  case_number = @number
  detail = "Your pages and your chain will be cleared, and you'll have all your requests back."
  if await dialog.confirm(
    "Start No. {case_number} again?",
    detail: detail,
    accept: "Clear my desk",
    is_destructive: true,
  ) {
    change(it => it.games[case_number] = Save {})
    go_to(:suitcase)
  }
}

// Returns the game that the hint was noted in.
pub fn note_hint() -> Inquiry {
  (case_number, people) = (@number, @puzzle.people)
  change(it => it.play(case_number, people, (edit now) => {
    now.note_hint()
    now
  }))
}

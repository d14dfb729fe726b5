// The game in progress, and what the player is looking at.
import browser
import widgets/dialog
import ./hand
import ./rules/atlas { Page }
import ./rules/deal { CaseNumber, Room }
import ./rules/evidence { Link, Verdict }
import ./rules/inquiry { Inquiry }
import ./rules/save { Save }
import ./saving

pub table Screen | title: Str {
  suitcase       | "Suitcase"
  map            | "Map"
  pages          | "Pages"
  letters        | "Letters"
  clerks         | "Clerks"
}

pub live number = saving.progress.number
pub live room = deal.room_of(@number)
pub live saves = saving.progress.games
pub live puzzle = deal.deal(@number)
pub live game = Inquiry.resume(@puzzle.people, save_for(@number))
pub live route = @game.records().filter_map(record => @puzzle.people.stop(record)?.page.town)

pub var screen = Screen.suitcase
var chosen_page: Page? = none

// Another tab may have started the case again, and taken the chosen page away.
pub live open_page: Page? =
  @game.pages.first_where(page => page == @chosen_page) else @game.pages.last()

// Another suitcase opens at its own latest page.
task forget_chosen_page {
  restart on @number

  @chosen_page = none
}

pub fn save_for(case_number: Int) -> Save { @saves.get(case_number) else Save {} }

pub fn show(next: Screen) { @screen = next }

// The button that leads to a screen goes away with the old one, so this moves the focus too.
pub fn go_to(next: Screen) {
  show(next)
  Window.focus("screen")
  Window.scroll_into_view("top")
}

pub fn turn_to(page: Page) { @chosen_page = page }

pub fn request(page: Page) {
  (case_number, people) = (@number, @puzzle.people)
  is_held = saving.change(it => it.play(case_number, people, (edit now) => now.request(page)))
  if not is_held { return }
  turn_to(page)
  go_to(:pages)
}

pub fn pin(link: Link) -> Verdict? {
  (case_number, people) = (@number, @puzzle.people)
  saving.change(it => it.play(case_number, people, (edit now) => now.pin(link)))
}

// The screen on which the search goes on.
pub live next_screen: Screen = match @game.latest().paper {
  :letter => :suitcase
  :entry(:childs_wedding) => :letters
  else => :map
}

pub fn go_on() {
  hand.put_down()
  go_to(@next_screen)
}

pub fn take_down(case_number: CaseNumber) {
  saving.change(it => it.number = case_number)
  go_to(:suitcase)
}

// The next suitcase along this room's shelves that hasn't gone home.
pub live next_number: CaseNumber? =
  unreturned(@room).first_where(it => it > @number) else unreturned(@room).first()

pub fn unreturned(within: Room) -> List<CaseNumber> {
  within.numbers().filter(it => not save_for(it).says_solved())
}

pub action start_again() {
  skip if running

  // Another tab could take down a different suitcase while the question is open.
  case_number = @number
  detail = "Your pages and your chain will be cleared, and you'll have all your requests back."
  if await dialog.confirm(
    "Start No. {case_number} again?",
    detail: detail,
    accept: "Clear my desk",
    is_destructive: true,
  ) {
    saving.change(it => it.games[case_number] = Save {})
    go_to(:suitcase)
  }
}

// Returns the game that the hint was noted in.
pub fn note_hint() -> Inquiry {
  (case_number, people) = (@number, @puzzle.people)
  saving.change(it => it.play(case_number, people, (edit now) => {
    now.note_hint()
    now
  }))
}

// The game in progress, and what the player is looking at.
import json { Json }
import storage
import ./rules/atlas { Page }
import ./rules/deal { CaseNumber }
import ./rules/evidence { Link, Verdict }
import ./rules/inquiry { Inquiry }
import ./rules/population { Mention }

// A case is dealt again from its number, so only the player's own moves are saved.
data Progress { number: CaseNumber = 1, games: Map<Int, Inquiry> = Map() }

Progress is Json

pub table Screen | title: Str {
  suitcase       | "Suitcase"
  map            | "Map"
  pages          | "Pages"
  letters        | "Letters"
  clerks         | "Clerks"
}

// A comparison may make no sense once another tab has moved, so that ends it.
live progress = storage.slot("progress", Progress {}, on.outside_change: put_down())

pub live number = @progress.value.number
pub live puzzle = deal.deal(@number)
pub live game: Inquiry = @progress.value.games.get(@number) else Inquiry()
pub live route = @game.records().filter_map(record => @puzzle.people.stop(record)?.page.town)

pub var screen = Screen.suitcase
var chosen_page: Page? = none

// The line that the player has picked up, to compare with the chain.
pub var candidate: Mention? = none

// Another tab may have started the case again, and taken the chosen page away.
pub live open_page: Page? =
  @game.pages.first_where(page => page == @chosen_page) else @game.pages.last()

pub fn show(next: Screen) { @screen = next }

pub fn turn_to(page: Page) {
  @chosen_page = page
  show(:pages)
}

pub fn request(page: Page) {
  case_number = @number
  is_held = @progress.change(it => it.games.get_or_insert(case_number, Inquiry()).request(page))
  if is_held { turn_to(page) }
}

pub fn pick_up(mention: Mention) { @candidate = mention }

pub fn put_down() { @candidate = none }

pub fn pin(link: Link) -> Verdict? {
  (case_number, people) = (@number, @puzzle.people)
  @progress.change(it => it.games.get_or_insert(case_number, Inquiry()).pin(people, link))
}

// The screen on which the search goes on.
pub live next_screen: Screen = match @game.latest().paper {
  :letter => :suitcase
  :entry(:childs_wedding) => :letters
  else => :map
}

pub fn go_on() {
  put_down()
  show(@next_screen)
}

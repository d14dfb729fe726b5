// What the player is looking at. Each tab has its own, and none of it is saved.
import browser
import ./desk
import ./hand
import ./rules/atlas { Page }

pub table Screen | title: Str {
  suitcase       | "Suitcase"
  map            | "Map"
  pages          | "Pages"
  letters        | "Letters"
  clerks         | "Clerks"
}

pub var current = Screen.suitcase

pub fn show(next: Screen) { @current = next }

// The button that leads to a screen goes away with the old one, so this moves the focus too.
pub fn go_to(next: Screen) {
  show(next)
  Window.focus("screen")
  Window.scroll_into_view("top")
}

// The screen on which the search goes on.
pub live onward: Screen = match desk.game.latest().paper {
  :letter => :suitcase
  :entry(:childs_wedding) => :letters
  else => :map
}

pub fn go_on() {
  hand.put_down()
  go_to(@onward)
}

var chosen_page: Page? = none

// Another tab may have started the case again, and taken the chosen page away.
pub live open_page: Page? =
  desk.game.pages.first_where(page => page == @chosen_page) else desk.game.pages.last()

pub fn turn_to(page: Page) { @chosen_page = page }

// Another suitcase opens at its own latest page.
task forget_chosen_page {
  restart on desk.number

  @chosen_page = none
}

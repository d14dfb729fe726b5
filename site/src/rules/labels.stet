// The suitcase's three torn labels. Each gives away the country of one move.
import ./atlas { Book, Country, Page }
import ./household { Household }

pub type Label =
  | steamer(port_ending: Text, year: Int)
  | lodging(house_ending: Text)
  | customs(country: Country)

// The labels from the oldest to the newest.
pub fn labels_of(family: Household) -> List<Label> {
  landing = page_at(family, 1, :passengers)
  [
    :steamer(last_letters(landing.town.title, 4), landing.year),
    :lodging(last_letters(page_at(family, 2, :boarders).town.house, 5)),
    :customs(page_at(family, 3, :passengers).town.country),
  ]
}

fn page_at(family: Household, move: Int, book: Book) -> Page {
  found = family.stops.first_where(stop => stop.stage.move == move and stop.stage.book == book)
  (found else panic("the suitcase's family lives through every stage")).page
}

fn last_letters(name: Str, count: Size) -> Text { name[name.size - count..].upper_ascii() }

pub table title(label: Label) -> Str {
  :steamer(_, _) => "First move"
  :lodging(_)    => "Second move"
  :customs(_)    => "Third move"
}

pub fn Label.text(self) -> Text {
  match self {
    :steamer(ending, year) => "A steamer label for a port ending in {ending}, stamped {year}."
    :lodging(ending) => "A label from a boardinghouse whose name ends in {ending}."
    :customs(country) => "A customs label with only its flag left: {country.flag}."
  }
}

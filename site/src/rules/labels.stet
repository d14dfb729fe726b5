// The suitcase's three torn labels. Each gives away the country of one move.
import ./atlas { Country, Page }
import ./household { Household, Stage }

pub type Label =
  | steamer(port_ending: Text, year: Int)
  | lodging(house_ending: Text)
  | customs(country: Country)

// The labels from the oldest to the newest.
pub fn labels_of(family: Household) -> List<Label> {
  landing = page_at(family, :first_crossing)
  [
    :steamer(last_letters(landing.town.title, 4), landing.year),
    :lodging(last_letters(page_at(family, :second_lodging).town.house, 5)),
    :customs(page_at(family, :third_crossing).town.country),
  ]
}

fn page_at(family: Household, stage: Stage) -> Page {
  (family.stop_at(stage) else panic("the suitcase's family lives through every stage")).page
}

fn last_letters(name: Str, count: Size) -> Text { name[name.size - count..].upper_ascii() }

pub table title(label: Label) -> Str {
  :steamer(_, _) => "First move"
  :lodging(_)    => "Second move"
  :customs(_)    => "Third move"
}

pub fn Label.text(self) -> Text {
  match self {
    :steamer(ending, year) => "A steamer label for a port ending in {ending}, stamped {year}."
    :lodging(ending) => "A label from a boardinghouse whose name ends in {ending}."
    :customs(country) => "A customs label with only its flag left: {country.flag}."
  }
}

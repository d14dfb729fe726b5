// Makes the same case from a suitcase's number every time.
import random { Rng }
import ./atlas { Country, Page, Year }
import ./case { Case }
import ./claimants
import ./crowd
import ./household { Household, Life }
import ./lives
import ./namesakes
import ./population { Population, Record }

// There are few enough that the tests can play every one.
pub const case_count = 200

pub type CaseNumber = Int where 1 <= it <= case_count

const namesakes_on_a_page = 2
const fewest_spellings = 4

pub fn deal(number: CaseNumber) -> Case {
  var rng = random.new(number)
  loop {
    if attempt(edit rng) is some(dealt) { return dealt }
  }
}

fn attempt(edit rng: Rng) -> Case? {
  family = try invent_family(edit rng, :early_wedding)
  rivals = try claimants.odd_rivals(edit rng, family)
  var households: List<Household> = [family] + rivals
  var letters =
    List.filled_by(households.size, index => Record { household: index, paper: :letter })
  rng.shuffle(edit letters)
  for stop in family.stops {
    for difference in rng.sample(namesakes.fair_differences(stop.stage), namesakes_on_a_page) {
      decoy = try namesakes.lookalike(edit rng, family, family.cast, :entry(stop.stage), stop.page, difference)
      households.push(decoy)
    }
  }

  crowd.fill_pages(edit rng, edit households, [family.life])
  Case.checked(Population(households), letters)
}

// Returns none if the family would make a dull case, with too few spellings or no blot.
fn invent_family(edit rng: Rng, life: Life) -> Household? {
  port = lives.pick(edit rng, Country.all).town(:passengers)

  // The longest life takes 38 years, so one that starts by then ends within the archives.
  landing = Page { town: port, year: rng.between(1881, 1886) }
  course = lives.course_through(edit rng, life, :first_crossing, landing)
  lineage = lives.any_lineage(edit rng)
  cast = lives.cast_for(edit rng, course, lineage)
  family =
    try Household.checked(course.countries[0], life, cast, lives.stops_along(edit rng, course))
  spellings = Set.of(family.stops.map(stop => family.spelling(stop.stage.head(), stop.page.year)))
  if spellings.size < fewest_spellings or family.stops.all(stop => stop.blot is none) {
    return none
  }

  family
}

// Fills the archives with strangers, so that a wrong page looks as busy as a right one.
import random { Rng }
import ./atlas { Page, Town }
import ./household { Household, Life, stages_of }
import ./lives

const fewest_entries = 4
const most_entries = 5

// Each stranger lives one of the lives in `lived`.
pub fn fill_pages(edit rng: Rng, edit households: List<Household>, lived: [Life]) {
  var counts = Map<Page, Int>()
  for home in households { count_entries(edit counts, home) }
  for year in atlas.first_year..=atlas.last_year {
    for town in Town.all {
      page = Page { town, year }
      while (counts.get(page) else 0) < fewest_entries {
        home = strangers_from(edit rng, page, counts, lived)
        count_entries(edit counts, home)
        households.push(home)
      }
    }
  }
}

fn count_entries(edit counts: Map<Page, Int>, home: Household) {
  for stop in home.stops { counts.get_or_insert(stop.page, 0) += 1 }
}

// A household that's first recorded on this page, and settles down before it reaches a full one.
fn strangers_from(edit rng: Rng, page: Page, counts: Map<Page, Int>, lived: [Life]) -> Household {
  starts = lived.flat_map(life => {
    stages_of(life).filter(it => it.book == page.town.book).map(stage => (life, stage))
  })

  (life, stage) = lives.pick(edit rng, starts)
  course = lives.course_through(edit rng, life, stage, page)
  lineage = lives.any_lineage(edit rng)
  cast = lives.cast_for(edit rng, course, lineage)
  var stops = lives.stops_along(edit rng, course).filter(stop => stop.page.year >= page.year)
  if stops.find_where(stop => (counts.get(stop.page) else 0) >= most_entries) is some(full) {
    stops.truncate(full)
  }

  Household.checked(course.countries[0], life, cast, stops)
    else panic("a cast doesn't suit its course")
}

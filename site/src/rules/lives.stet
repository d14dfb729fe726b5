// Invents households at random.
import random { Rng }
import ./atlas { Country, Page, Town, Year }
import ./household { Blot, Cast, Household, Life, Person, Stage, Stop, stages_of }
import ./names { Sex, Stem, Surname, Trade }

// The fewest and the most years since the stage before.
table years_leading_to(stage: Stage) -> (Int, Int) {
  :first_crossing => (0, 0)
  :wedding or :late_wedding or :siblings_wedding => (2, 4)
  :third_crossing or :late_third_crossing or :siblings_third_crossing => (5, 9)
  :childs_wedding => (13, 16)
  else            => (1, 3)
}

// A whole life's course, with a year for each stage, and the homeland and a country for each move.
pub data Course { life: Life, years: List<Int>, countries: List<Country> }

fn Course.year_at(self, stage: Stage) -> Int { @years[stage.place] }

// A course that's on this page at this stage.
pub fn course_through(edit rng: Rng, life: Life, stage: Stage, page: Page) -> Course {
  var elapsed = List<Int>()
  for each_stage in stages_of(life) {
    (fewest, most) = years_leading_to(each_stage)
    elapsed.push((elapsed.last() else 0) + rng.between(fewest, most))
  }

  var countries = rng.sample(Country.all.filter(country => country != page.town.country), 3)
  countries.insert(stage.move, page.town.country)
  Course { life, years: elapsed.map(years => page.year + years - elapsed[stage.place]), countries }
}

// The part of the course that falls within the archives' years.
pub fn stops_along(edit rng: Rng, course: Course) -> List<Stop> {
  var stops = List<Stop>()
  for stage in stages_of(course.life) {
    year = Year.of(course.year_at(stage)) else continue
    page = Page { town: course.countries[stage.move].town(stage.book), year }
    stops.push(Stop { stage, page, day: rng.below(365), blot: spill_ink(edit rng, stage) })
  }

  stops
}

// The two ends of a life stay clean, since a suitcase and a letter have to be pinned to them.
fn spill_ink(edit rng: Rng, stage: Stage) -> Blot? {
  if stage is :first_crossing | :childs_wedding or rng.below(3) > 0 { return none }
  if stage.head() == :child or rng.below(2) == 0 { :age } else { :trade }
}

pub fn pick<T: Copy>(edit rng: Rng, choices: [T]) -> T { choices[rng.below(choices.size)] }

// What a household's namesakes have in common with it, whoever else they differ in.
pub data Lineage { surname: Surname, elder: Sex, child: Sex }

pub fn any_lineage(edit rng: Rng) -> Lineage {
  surname = Surname { stem: pick(edit rng, Stem.all), is_twin: rng.below(2) == 0 }
  Lineage { surname, elder: pick(edit rng, Sex.all), child: pick(edit rng, Sex.all) }
}

// Five people whose ages suit the course. Their given names all differ, and none is in `avoided`.
pub fn cast_for(edit rng: Rng, course: Course, lineage: Lineage, avoided: [Text] = []) -> Cast {
  var taken: List<Text> = avoided
  landed = course.year_at(:first_crossing)
  place = household.childs_first_place
  birth = rng.between(course.years[place - 1] + 1, course.years[place])
  parent = if course.life.parent == :elder { lineage.elder } else { lineage.elder.other() }
  outsiders = rng.sample(Stem.all.filter(stem => stem != lineage.surname.stem), 2)
    .map(stem => Surname { stem })
  adult = (landed - 25, landed - 18)
  Cast {
    elder: invent(edit rng, edit taken, lineage.surname, lineage.elder, adult),
    sibling: invent(edit rng, edit taken, lineage.surname, lineage.elder.other(), adult),
    spouse: invent(edit rng, edit taken, outsiders[0], parent.other(), adult),
    child: invent(edit rng, edit taken, lineage.surname, lineage.child, (birth, birth)),
    in_law: invent(edit rng, edit taken, outsiders[1], lineage.child.other(), (birth - 4, birth)),
  }
}

fn invent(
  edit rng: Rng,
  edit taken: List<Text>,
  surname: Surname,
  sex: Sex,
  born_within: (Int, Int),
) -> Person {
  given = pick(edit rng, names.given_names(sex).filter(name => not taken.has(name)))
  taken.push(given)
  born = rng.between(born_within.0, born_within.1)
  Person { given, surname, sex, born, trade: pick(edit rng, Trade.all) }
}

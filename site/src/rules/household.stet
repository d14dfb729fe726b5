// One household's people, and the places where their lives were written down.
import json { Json }
import ./atlas { Book, Country, Page, Year }
import ./clerks
import ./names { Sex, Surname, Trade }
import ./readings

// Nobody younger has a trade, or travels without a parent.
pub const working_age = 15
pub const marrying_age = 18

// The elder leaves home with a sibling, and one of them marries. Their child marries the in-law.
pub type Role = elder | sibling | spouse | child | in_law

pub Role is Json

pub data Person { given: Text, surname: Surname, sex: Sex, born: Int, trade: Trade }

pub data Cast { elder: Person, sibling: Person, spouse: Person, child: Person, in_law: Person }

pub fn Cast.get(self, role: Role) -> edit Person {
  match role {
    :elder => @elder
    :sibling => @sibling
    :spouse => @spouse
    :child => @child
    :in_law => @in_law
  }
}

// The stages that a household's life can have. `move` counts the sea crossings so far, and `place`
// counts the stages before it. Saves go by these names.
pub table Stage            | book: Book  | move: Int | place: Int {
  first_crossing           | :passengers | 1         | 0
  first_lodging            | :boarders   | 1         | 1
  wedding                  | :marriages  | 1         | 2
  second_crossing          | :passengers | 2         | 3
  second_lodging           | :boarders   | 2         | 4
  third_crossing           | :passengers | 3         | 5
  childs_wedding           | :marriages  | 3         | 6
  late_second_crossing     | :passengers | 2         | 2
  late_wedding             | :marriages  | 2         | 3
  late_third_crossing      | :passengers | 3         | 5
  siblings_wedding         | :marriages  | 1         | 1
  siblings_first_lodging   | :boarders   | 1         | 2
  siblings_second_crossing | :passengers | 2         | 3
  siblings_second_lodging  | :boarders   | 2         | 4
  siblings_third_crossing  | :passengers | 3         | 5
}

pub Stage is Json

// In every life, the child is born after the stage before this place, and is first entered here.
pub const childs_first_place = 4

// The ways that a household's life can go. The `parent` marries the spouse, and has the child.
pub table Life  | parent: Role {
  early_wedding | :elder
  late_wedding  | :elder
  siblings_line | :sibling
}

pub table stages_of(life: Life) -> List<Stage> {
  :early_wedding => [
    :first_crossing, :first_lodging, :wedding, :second_crossing, :second_lodging, :third_crossing,
    :childs_wedding,
  ]
  :late_wedding  => [
    :first_crossing, :first_lodging, :late_second_crossing, :late_wedding, :second_lodging,
    :late_third_crossing, :childs_wedding,
  ]
  :siblings_line => [
    :first_crossing, :siblings_wedding, :siblings_first_lodging, :siblings_second_crossing,
    :siblings_second_lodging, :siblings_third_crossing, :childs_wedding,
  ]
}

// Each life has seven records, in the order of their places, and three moves.
claim every life: Life {
  stages = stages_of(life)
  stages.size == 7
    and every i, stage in stages {
      stage.place == i and stage.move == stages[..i + 1].count(it => it.book == :passengers)
    }
    and stages[6].move == 3
}

// Who is written down at a stage. At a wedding, the first two marry and the third is the witness.
pub table party_at(stage: Stage) -> List<Role> {
  :first_crossing or :first_lodging                    => [:elder, :sibling]
  :late_second_crossing                                => [:elder, :sibling]
  :wedding or :late_wedding                            => [:elder, :spouse, :sibling]
  :second_crossing                                     => [:elder, :spouse]
  :second_lodging or :late_third_crossing              => [:elder, :spouse, :child]
  :third_crossing                                      => [:child, :spouse]
  :childs_wedding                                      => [:child, :in_law, :spouse]
  :siblings_wedding or :siblings_first_lodging         => [:sibling, :spouse, :elder]
  :siblings_second_crossing                            => [:sibling, :spouse]
  :siblings_second_lodging or :siblings_third_crossing => [:sibling, :spouse, :child]
}

// The first of a party, who carries the family's surname.
pub fn Stage.head(self) -> Role { party_at(self)[0] }

// A detail of the party's head that spilled ink has hidden.
pub type Blot = age | trade

pub type DayOfYear = Int where 0 <= it < 365

// One entry in a book. If the remark that leads to it is vague, that also gives the `other_year`.
pub data Stop {
  stage: Stage,
  page: Page,
  day: DayOfYear = 0,
  blot: Blot? = none,
  other_year: Year? = none,
}

pub fn Stop.other_page(self) -> Page? { Page { ..@page, year: try @other_year } }

// A household's records may begin and end at any stage, but they never contradict each other.
pub type Household {
  pub readonly homeland: Country,
  pub readonly life: Life,
  pub readonly cast: Cast,
  pub readonly stops: List<Stop>,
}
  claim @stops.size > 0
  // Time runs forward, so nobody is in two towns in one year.
  claim every i in 1..@stops.size { @stops[i - 1].page.year < @stops[i].page.year }
  // No stage of its life is skipped or repeated, so a stage names one entry.
  claim every stop in @stops { stages_of(@life).has(stop.stage) }
  claim every i, stop in @stops { stop.stage.place == @stops[0].stage.place + i }
  claim every stop in @stops { stop.page.town.book == stop.stage.book }
  // Nobody reaches another country without landing at its port.
  claim every i in 1..@stops.size {
    town = @stops[i].page.town
    town.country == @stops[i - 1].page.town.country or town.book == :passengers
  }
  // A vague remark's two years run together, and both are after the entry that it stands beside.
  claim every i, stop in @stops {
    if stop.other_year is some(year) {
      i > 0 and @stops[i - 1].page.year < year and (year - stop.page.year).abs() == 1
    }
  }
  claim @cast.child.surname == @cast.get(@life.parent).surname
  // Nobody is written down before they're born.
  claim every stop in @stops {
    every role in party_at(stop.stage) { @cast.get(role).born <= stop.page.year }
  }
  // Nobody marries under age.
  claim every stop in @stops {
    if stop.stage.book == :marriages {
      every role in party_at(stop.stage)[..2] {
        @cast.get(role).born + marrying_age <= stop.page.year
      }
    }
  }

// Returns none if these people couldn't have lived these lives.
pub fn Household.checked(homeland: Country, life: Life, cast: Cast, stops: [Stop]) -> Household? {
  if stops.is_empty() or not stops.all(stop => could_attend(cast, stop)) { return none }
  if not stops.all(stop => stages_of(life).has(stop.stage)) { return none }
  if cast.child.surname != cast.get(life.parent).surname { return none }
  if stops[0].other_year is not none { return none }
  for i in 1..stops.size {
    if not could_follow(stops[i - 1], stops[i]) { return none }
  }

  Household { homeland, life, cast, stops }
}

fn could_follow(earlier: Stop, later: Stop) -> Bool {
  if later.other_year is some(year) and not could_be_mistaken(earlier, later, year) { return false }
  has_sailed = later.page.town.country != earlier.page.town.country
  later.stage.place == earlier.stage.place + 1
    and earlier.page.year < later.page.year
    and has_sailed == (later.page.town.book == :passengers)
}

// Whether the remark beside the earlier entry could give this year as well as the later one's.
pub fn could_be_mistaken(earlier: Stop, later: Stop, year: Year) -> Bool {
  earlier.page.year < year and (year - later.page.year).abs() == 1
}

fn could_attend(cast: Cast, stop: Stop) -> Bool {
  year = stop.page.year

  // A child who had been born would have been listed with the parents.
  if stop.stage.place < childs_first_place and cast.child.born <= year { return false }
  stop.page.town.book == stop.stage.book
    and party_at(stop.stage).all(role => cast.get(role).born <= year - least_age(role, stop.stage))
}

table least_age(role: Role, stage: Stage) -> Int {
  _        | :siblings_wedding => marrying_age
  :sibling | _                 => working_age
  _        | :wedding or :late_wedding or :childs_wedding => marrying_age
  :child   | _                 => 0
  _        | _                 => working_age
}

pub fn Household.stop_at(self, stage: Stage) -> Stop? {
  @stops.first_where(stop => stop.stage == stage)
}

pub fn Household.stop_after(self, earlier: Stop) -> Stop? {
  @stops.first_where(stop => stop.page.year > earlier.page.year)
}

pub fn Household.is_on(self, page: Page) -> Bool { @stops.any(stop => stop.page == page) }

// Whether the household is on the page, or one of its remarks says that it may be.
pub fn Household.may_be_on(self, page: Page) -> Bool {
  @is_on(page) or @stops.any(stop => stop.other_page() == page)
}

// Whether any record has this person. The rest of the cast is no part of the population.
pub fn Household.has(self, role: Role) -> Bool {
  @stops.any(stop => party_at(stop.stage).has(role))
}

// Whether any record has this person beside someone of that given name.
pub fn Household.keeps_company(self, role: Role, given: Str) -> Bool {
  @stops.any(stop => {
    party = party_at(stop.stage)
    party.has(role) and party.any(other => other != role and @cast.get(other).given == given)
  })
}

// The brief's rule. A surname starts as the original, and changes only when its bearer is entered
// in a book, by the habits that are listed for that town's clerk. A child starts with the parent's.
pub spec fn on_papers(life: Life, cast: Cast, stops: [Stop], role: Role, year: Int) -> [u8] {
  stop = stops.last() else return cast.get(role).surname.original().bytes
  bearer: Role = if role == :child and stop.page.year < cast.child.born {
    life.parent
  } else {
    role
  }

  before = on_papers(life, cast, stops[..stops.size - 1], bearer, year)
  if stop.page.year > year or not party_at(stop.stage).has(bearer) { return before }
  clerks.after_habits(before, clerks.clerk_of(stop.page.town).habits)
}

// A person's surname as their papers had it by the end of this year.
pub fn Household.spelling(self, role: Role, year: Int) -> Text {
  claim result.bytes == names.with_capital(on_papers(@life, @cast, @stops, role, year))
  claim readings.reads_as(result, @cast.get(role).surname)

  proof follows_papers(self, role, year, @stops.size)
  towns = @stops
    .filter(stop => stop.page.year <= year and @copies_name(stop, role))
    .map(stop => stop.page.town)
  names.capitalized(clerks.copied_through(@cast.get(role).surname.original(), towns))
}

// A child inherits the parent's surname with all that clerks have done to it so far.
fn Household.copies_name(self, stop: Stop, role: Role) -> Bool {
  party_at(stop.stage).has(role) or (role == :child and stop.page.year < @cast.child.born)
}

proof fn follows_papers(home: Household, role: Role, year: Int, count: Size) {
  require count <= home.stops.size

  spec copies =
    home.stops[..count].filter(stop => stop.page.year <= year and home.copies_name(stop, role))
  claim on_papers(home.life, home.cast, home.stops[..count], role, year) == clerks.after_clerks(
    home.cast.get(role).surname.original(),
    copies.map(stop => stop.page.town),
  )

  if count > 0 {
    follows_papers(home, role, year, count - 1)
    earlier = home.stops[..count - 1]
    last = home.stops[count - 1]
    prove home.stops[..count] == earlier + [last]
    if last.page.year < home.cast.child.born {
      prove not party_at(last.stage).has(:child)
      prove party_at(last.stage).has(home.life.parent)
      prove on_papers(home.life, home.cast, earlier, :child, year)
        == on_papers(home.life, home.cast, earlier, home.life.parent, year)
    }
  }
}

// Makes the same case from a suitcase's number every time.
import random { Rng }
import ./atlas { Country, Page }
import ./case { Case }
import ./claimants
import ./crowd
import ./household { Household, Life, Stop }
import ./lives
import ./namesakes
import ./population { Population, Record }
import ./vagueness

// There are few enough that the tests can play every one.
pub const case_count = 260

pub type CaseNumber = Int where 1 <= it <= case_count

// `enough_requests` are all that a player needs who goes by the clues.
pub table Room | first: Int | last: Int | enough_requests: Int {
  front        | 1          | 200       | 7
  back         | 201        | 260       | 9
}

pub fn room_of(number: CaseNumber) -> Room {
  claim result.first <= number <= result.last

  if number <= Room.front.last { :front } else { :back }
}

pub fn Room.numbers(self) -> List<CaseNumber> {
  List.filled_by(@last - @first + 1, index => CaseNumber(@first + index))
}

const namesakes_on_a_page = 2
const fewest_spellings = 4

// The back room opens with one family of each life, and nineteen more of each are mixed after them.
const back_room_lives: List<Life> = mix_lives()

fn mix_lives() -> List<Life> {
  opening: List<Life> = [:late_wedding, :siblings_line, :early_wedding]
  var rng = random.new(Room.back.first)
  var rest = List.filled_by(Room.back.numbers().size - opening.size, i => opening[i % opening.size])
  rng.shuffle(edit rest)
  opening + rest
}

// Each case depends on the order of all its random draws, and saves depend on the case. So no draw
// may be added, dropped or moved, here or in what this calls.
pub fn deal(number: CaseNumber) -> Case {
  var rng = random.new(number)
  loop {
    attempt = match room_of(number) {
      :front => front_room_case(edit rng)
      :back => back_room_case(edit rng, back_room_lives[number - Room.back.first])
    }

    if attempt is some(dealt) { return dealt }
  }
}

// Everyone lives the same life, and every remark gives one year. Returns none if this try won't do.
fn front_room_case(edit rng: Rng) -> Case? {
  family = try invent_family(edit rng, :early_wedding)
  rivals = try claimants.rivals_with_one_difference(edit rng, family)
  var households: List<Household> = [family] + rivals
  letters = shuffled_letters(edit rng, households.size)
  for stop in family.stops { households += try decoys_for(edit rng, family, stop) }
  crowd.fill_pages(edit rng, edit households, [family.life])
  Case.checked(Population(households), letters)
}

// Lives vary, some remarks are vague, and no letter stands out. Returns none if this try won't do.
fn back_room_case(edit rng: Rng, life: Life) -> Case? {
  invented = try invent_family(edit rng, life)
  family = vagueness.blurred(edit rng, invented, vagueness.in_a_family)
  rivals = try claimants.rivals_split_in_pairs(edit rng, family)
  var households: List<Household> = [family] + rivals
  letters = shuffled_letters(edit rng, households.size)
  for stop in family.stops { households += try decoys_for(edit rng, family, stop) }
  crowd.fill_pages(edit rng, edit households, Life.all)
  for edit home in households[1..] { home = vagueness.blurred_by_chance(edit rng, home) }
  people = Population(households)
  signed = letters.filter_map(letter => people.line(letter.head()))
  if not claimants.none_stands_out(signed) { return none }
  Case.checked(people, letters)
}

// The claimants' households come first in the population, and each sends a letter.
fn shuffled_letters(edit rng: Rng, count: Size) -> List<Record> {
  var letters = List.filled_by(count, index => Record { household: index, paper: :letter })
  rng.shuffle(edit letters)
  letters
}

// The namesakes on one of the family's pages, and on the other page that a vague remark gives.
fn decoys_for(edit rng: Rng, family: Household, stop: Stop) -> List<Household>? {
  var wanted = rng.sample(namesakes.fair_differences(stop.stage), namesakes_on_a_page)
    .map(difference => (stop.page, difference))
  if stop.other_page() is some(page) {
    wanted.push((page, lives.pick(edit rng, namesakes.plain_differences(stop.stage))))
  }

  var decoys = List<Household>()
  for (page, difference) in wanted {
    decoys.push(
      try namesakes.lookalike(edit rng, family, family.cast, :entry(stop.stage), page, difference)
    )
  }

  decoys
}

// Returns none if the family would make a dull case, with too few spellings or no blot.
fn invent_family(edit rng: Rng, life: Life) -> Household? {
  port = lives.pick(edit rng, Country.all).town(:passengers)

  // The longest life takes 38 years, so one that starts by then ends within the archives.
  landing = Page { town: port, year: rng.between(1881, 1886) }
  course = lives.course_through(edit rng, life, :first_crossing, landing)
  lineage = lives.any_lineage(edit rng)
  cast = lives.cast_for(edit rng, course, lineage)
  family =
    try Household.checked(course.countries[0], life, cast, lives.stops_along(edit rng, course))
  spellings = Set.of(family.stops.map(stop => family.spelling(stop.stage.head(), stop.page.year)))
  if spellings.size < fewest_spellings or family.stops.all(stop => stop.blot is none) {
    return none
  }

  family
}

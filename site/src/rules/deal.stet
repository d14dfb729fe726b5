// Makes the same case from a suitcase's number every time.
import random { Rng }
import ./atlas { Country, Page, Year }
import ./case { Case }
import ./claimants
import ./crowd
import ./household { Household, Life, Stop }
import ./lives
import ./namesakes
import ./population { Population, Record }
import ./vagueness

// There are few enough that the tests can play every one.
pub const case_count = 260

pub type CaseNumber = Int where 1 <= it <= case_count

// `enough_requests` are all that a player needs who goes by the clues.
pub table Room | first: Int | last: Int | enough_requests: Int {
  front        | 1          | 200       | 7
  back         | 201        | 260       | 9
}

pub fn room_of(number: CaseNumber) -> Room {
  claim result.first <= number <= result.last

  if number <= Room.front.last { :front } else { :back }
}

pub fn Room.numbers(self) -> List<CaseNumber> {
  List.filled_by(@last - @first + 1, index => CaseNumber(@first + index))
}

const namesakes_on_a_page = 2
const fewest_spellings = 4

// The back room opens with one family of each life, and nineteen more of each are mixed after them.
const back_room_lives: List<Life> = mix_lives()

fn mix_lives() -> List<Life> {
  opening: List<Life> = [:late_wedding, :siblings_line, :early_wedding]
  var rng = random.new(Room.back.first)
  var rest = List.filled_by(Room.back.numbers().size - opening.size, i => opening[i % opening.size])
  rng.shuffle(edit rest)
  opening + rest
}

pub fn deal(number: CaseNumber) -> Case {
  room = room_of(number)
  life: Life = if room == :back { back_room_lives[number - room.first] } else { :early_wedding }
  var rng = random.new(number)
  loop {
    if attempt(edit rng, room, life) is some(dealt) { return dealt }
  }
}

// What only the back room has must draw no random number in the front room, whose cases would
// change.
fn attempt(edit rng: Rng, room: Room, life: Life) -> Case? {
  var family = try invent_family(edit rng, life)
  if room == :back {
    family = vagueness.blurred(edit rng, family, vagueness.in_a_family)
  }

  rivals = match room {
    :front => try claimants.odd_rivals(edit rng, family)
    :back => try claimants.even_rivals(edit rng, family)
  }

  var households: List<Household> = [family] + rivals
  var letters =
    List.filled_by(households.size, index => Record { household: index, paper: :letter })
  rng.shuffle(edit letters)
  for stop in family.stops { households += try decoys_for(edit rng, family, stop) }
  crowd.fill_pages(edit rng, edit households, if room == :back { Life.all } else { [life] })
  if room == :back {
    for edit home in households[1..] { home = vagueness.blurred_by_chance(edit rng, home) }
  }

  people = Population(households)
  signed = letters.filter_map(letter => people.line(letter.head()))
  if room == :back and not claimants.are_even(signed) { return none }
  Case.checked(people, letters)
}

// The namesakes on one of the family's pages, and on the other page that a vague remark gives.
fn decoys_for(edit rng: Rng, family: Household, stop: Stop) -> List<Household>? {
  var wanted = rng.sample(namesakes.fair_differences(stop.stage), namesakes_on_a_page)
    .map(difference => (stop.page, difference))
  if stop.other_page() is some(page) {
    wanted.push((page, lives.pick(edit rng, namesakes.plain_differences(stop.stage))))
  }

  var decoys = List<Household>()
  for (page, difference) in wanted {
    decoys.push(
      try namesakes.lookalike(edit rng, family, family.cast, :entry(stop.stage), page, difference)
    )
  }

  decoys
}

// Returns none if the family would make a dull case, with too few spellings or no blot.
fn invent_family(edit rng: Rng, life: Life) -> Household? {
  port = lives.pick(edit rng, Country.all).town(:passengers)

  // The longest life takes 38 years, so one that starts by then ends within the archives.
  landing = Page { town: port, year: rng.between(1881, 1886) }
  course = lives.course_through(edit rng, life, :first_crossing, landing)
  lineage = lives.any_lineage(edit rng)
  cast = lives.cast_for(edit rng, course, lineage)
  family =
    try Household.checked(course.countries[0], life, cast, lives.stops_along(edit rng, course))
  spellings = Set.of(family.stops.map(stop => family.spelling(stop.stage.head(), stop.page.year)))
  if spellings.size < fewest_spellings or family.stops.all(stop => stop.blot is none) {
    return none
  }

  family
}

// A player who goes only by what the page shows: the labels, the remarks, the lines and the
// almanac. It's the check that a case can be reasoned out, as well as won by someone who knows the
// answer.
import ./atlas { Book, Country, Page, Town }
import ./case { Case }
import ./deal
import ./evidence { Link }
import ./inquiry { Inquiry }
import ./labels { Label }
import ./leads { Landmark }
import ./population { Record }
import ./records { Line }
import ./story { Seal }

fn the_only<T: Copy>(candidates: [T]) -> T {
  if candidates.size != 1 { panic("the clues fit {candidates.size} answers") }
  candidates[0]
}

fn country_on(label: Label) -> Country {
  match label {
    :steamer(ending, _) =>
      the_only(Town.all.filter(town => town.title.upper_ascii().ends_with(ending))).country
    :lodging(ending) =>
      the_only(Town.all.filter(town => town.house.upper_ascii().ends_with(ending))).country
    :customs(_) => the_only(Country.all.filter(country => label.text().contains(country.flag)))
  }
}

// A vague remark has two numbers, and each gives a year.
fn years_in(remark: Str, written: Int, known: [Line]) -> List<Int> {
  numbers = remark.replace(".", "").words().list().filter_map(word => word.to_int())
  if numbers.is_empty() { return [year_by(0, remark, written, known)] }
  numbers.map(number => year_by(number, remark, written, known)).sorted()
}

fn year_by(number: Int, remark: Str, written: Int, known: [Line]) -> Int {
  if Landmark.all.first_where(it => remark.contains(it.title)) is some(landmark) {
    return landmark.year + (if remark.contains("before") { -number } else { number })
  }

  if remark.contains("later") { return written + number }
  for line in known {
    if remark.contains("when {line.given} was") and line.age is some(age) {
      return line.year - age + number
    }
  }

  panic("no pinned record gives the age that the remark needs")
}

fn book_in(remark: Str) -> Book {
  if remark.contains("sailed") { return :passengers }
  if remark.contains("lodge") { :boarders } else { :marriages }
}

fn lines_of(puzzle: Case, record: Record) -> List<Line> {
  record.mentions().filter_map(mention => puzzle.people.line(mention))
}

// The family's record has a familiar person with a familiar companion, and nothing at odds.
fn looks_right(puzzle: Case, record: Record, known: [Line]) -> Bool {
  head = lines_of(puzzle, record)[0]
  earlier = known.filter(line => line.given == head.given)
  earlier.any(line => line.companions.any(name => head.companions.has(name)))
    and earlier.all(line => not evidence.contradict(line, head))
}

fn pin_one_of(candidates: [Record], puzzle: Case, edit game: Inquiry, edit known: List<Line>) {
  found = the_only(candidates.filter(record => looks_right(puzzle, record, known)))
  for from in game.latest().mentions() {
    for to in found.mentions() {
      if puzzle.people.line(from)?.given == puzzle.people.line(to)?.given {
        _ = game.pin(Link { from, to })
      }
    }
  }

  if game.latest() != found { panic("the record that looked right was refused") }
  known += lines_of(puzzle, found)
}

// Requests the pages in turn, until one seems to have the family.
fn search(pages: [Page], puzzle: Case, edit game: Inquiry, known: [Line]) -> Page {
  for page in pages {
    if not game.request(page) { panic("the requests ran out") }
    if puzzle.people.entries_on(page).any(it => looks_right(puzzle, it, known)) { return page }
  }

  panic("the family is on no page that the remark gives")
}

// `later_first` says which year to try first at each vague remark in turn.
fn reason_out(puzzle: Case, later_first: [Bool] = []) -> Inquiry {
  stickers = labels.labels_of(puzzle.family())
  :steamer(_, year) = stickers[0] else panic("the first label has no year")
  var game = Inquiry(puzzle.people)
  var known = lines_of(puzzle, inquiry.suitcase)
  var moves = 0
  var doubts = 0
  var pages: List<Page> = [Page { town: country_on(stickers[0]).town(:passengers), year }]
  loop {
    page = search(pages, puzzle, edit game, known)
    pin_one_of(puzzle.people.entries_on(page), puzzle, edit game, edit known)
    remark = leads.remark(puzzle.family(), puzzle.people.stop(game.latest()) else panic("no entry"))
    if remark.starts_with("Settled") { break }
    if book_in(remark) == :passengers { moves += 1 }
    town = country_on(stickers[moves]).town(book_in(remark))
    pages = years_in(remark, page.year, known).map(it => Page { town, year: it })
    if pages.size > 1 {
      if later_first[doubts] { pages.reverse() }
      doubts += 1
    }
  }

  pin_one_of(puzzle.letters, puzzle, edit game, edit known)
  game
}

test "every suitcase in the front room can be reasoned out in seven requests, without a guess" {
  set_time_limit(10m)
  for number in 1..=200 {
    game = reason_out(deal.deal(number))
    expect game.is_solved() and game.pages.size == 7 and not game.has_blundered
  }
}

test "nine requests earn every seal in the back room, whichever year is tried first" {
  set_time_limit(10m)
  puzzle = deal.deal(each(201..=260))
  var requests = List<Int>()
  for later_first in [[false, false], [false, true], [true, false], [true, true]] {
    game = reason_out(puzzle, later_first: later_first)
    expect game.is_solved() and Seal.all.all(seal => seal.is_earned(game))
    requests.push(game.pages.size)
  }

  expect requests.sorted() == [7, 8, 8, 9]
}

import ./atlas { Page, Town, Year }
import ./deal
import ./evidence { Link }
import ./population { Mention, Record }
import ./routes { accepted_links, every_chain }

fn page_called(title: Str) -> Page? {
  (town, year) = title.cut_text(", ")
  Page {
    town: try Town.all.first_where(it => it.title == town),
    year: try Year.of(try (try year).to_int()),
  }
}

fn record_in(sentence: Str, puzzle: Case) -> Record? {
  if sentence.strip_prefix("Read letter ") is some(number) {
    return puzzle.letters.get((try number.to_int()) - 1)
  }

  (number, title) = (try sentence.strip_prefix("Look at entry ")).cut_text(" in ")
  puzzle.people.entries_on(try page_called(try title)).get((try number.to_int()) - 1)
}

fn link_in(words: Str, puzzle: Case, game: Inquiry) -> Link? {
  (first, second) = words.cut_text(". ")
  for to in (try record_in(first, puzzle)).mentions() {
    for from in game.mentions() {
      (new, known) = (try puzzle.people.line(to), try puzzle.people.line(from))
      place = puzzle.people.source(from.record)
      if second == "Pin {new.given} there to {known.given} in {place}." { return Link { from, to } }
    }
  }

  none
}

// Does just what a hint's words say, and returns whether that got a new page or a new link.
fn obey(words: Str, puzzle: Case, edit game: Inquiry) -> Bool {
  if words.strip_prefix("The page that you need is ") is some(title) {
    page = page_called(title.replace(".", "")) else return false
    return not game.pages.has(page) and game.request(page)
  }

  link = link_in(words, puzzle, game) else return false
  game.pin(link) is some(:accepted)
}

test "in every case, the hints alone lead through the family's seven pages in order" {
  set_time_limit(10m)
  puzzle = deal.deal(each(1..=200))
  var game = Inquiry(puzzle.people)
  while hint(puzzle, game) is some(words) { expect obey(words, puzzle, edit game) }
  expect game.is_solved() and game.pages == puzzle.family().stops.map(stop => stop.page)
}

test "in every case, a hint takes any chain a step further, whatever it has skipped" {
  set_time_limit(10m)
  puzzle = deal.deal(each(1..=200))
  for start in every_chain(puzzle, accepted_links(puzzle)) {
    var game = copy start
    while game.links == start.links and hint(puzzle, game) is some(words) {
      expect obey(words, puzzle, edit game)
    }

    expect (game.links == start.links) == start.is_solved()
  }
}

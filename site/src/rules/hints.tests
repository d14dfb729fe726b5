import json
import ./atlas { Page, Town, Year }
import ./deal
import ./evidence { Link }
import ./population { Mention, Record }
import ./routes { accepted_links, every_chain, waste_requests }
import ./save { Save }

fn page_called(title: Str) -> Page? {
  (town, year) = title.cut_text(", ")
  Page {
    town: try Town.all.first_where(it => it.title == town),
    year: try Year.of(try (try year).to_int()),
  }
}

fn record_in(sentence: Str, puzzle: Case) -> Record? {
  if sentence.strip_prefix("Read letter ") is some(number) {
    return puzzle.letters.get((try number.to_int()) - 1)
  }

  (number, title) = (try sentence.strip_prefix("Look at entry ")).cut_text(" in ")
  puzzle.people.entries_on(try page_called(try title)).get((try number.to_int()) - 1)
}

fn link_in(words: Str, puzzle: Case, game: Inquiry) -> Link? {
  (first, second) = words.cut_text(". ")
  for to in (try record_in(first, puzzle)).mentions() {
    for from in game.mentions() {
      (new, known) = (try puzzle.people.line(to), try puzzle.people.line(from))
      place = puzzle.people.source(from.record)
      if second == "Pin {new.given} there to {known.given} in {place}." { return Link { from, to } }
    }
  }

  none
}

// Does just what a hint's words say, and returns whether that got a new page or a new link.
fn obey(words: Str, puzzle: Case, edit game: Inquiry) -> Bool {
  if words.strip_prefix("The page that you need is ") is some(title) {
    page = page_called(title.replace(".", "")) else return false
    return not game.pages.has(page) and game.request(page)
  }

  link = link_in(words, puzzle, game) else return false
  game.pin(link) is some(:accepted)
}

test "in every case, the hints alone lead through the family's seven pages in order" {
  set_time_limit(10m)
  puzzle = deal.deal(each(1..=260))
  var game = Inquiry(puzzle.people)
  while hint(puzzle, game) is some(words) { expect obey(words, puzzle, edit game) }
  expect game.is_solved() and game.pages == puzzle.family().stops.map(stop => stop.page)
}

test "in every case, a hint takes any chain a step further, whatever it has skipped" {
  set_time_limit(10m)
  puzzle = deal.deal(each(1..=260))
  for start in every_chain(puzzle, accepted_links(puzzle)) {
    var game = copy start
    while game.links == start.links and hint(puzzle, game) is some(words) {
      expect obey(words, puzzle, edit game)
    }

    expect (game.links == start.links) == start.is_solved()
  }
}

// The plain way to tell: pin all that can be pinned, and then try each page that could come next.
fn can_win(puzzle: Case, links: [Link], pinned: [Record], pages: [Page]) -> Bool {
  if pages.size > 10 { return false }
  if pinned.has(inquiry.heirs_letter) { return true }
  var unheld = Set<Page>()
  for link in links {
    if not pinned.has(link.from.record) or pinned.has(link.to.record) { continue }
    if puzzle.people.stop(link.to.record) is some(stop) and not pages.has(stop.page) {
      unheld.add(stop.page)
    } else {
      return can_win(puzzle, links, pinned + [link.to.record], pages)
    }
  }

  any page in unheld { can_win(puzzle, links, pinned, pages + [page]) }
}

// Hints have to win a game that can be won, and to say so at once of one that can't.
fn are_hints_right(
  puzzle: Case,
  links: [Link],
  take game: Inquiry,
  ask: fn(Inquiry) -> Text?,
) -> Bool {
  if not can_win(puzzle, links, game.records(), game.pages) { return ask(game) == advice_when_lost }

  while ask(game) is some(words) {
    if not obey(words, puzzle, edit game) { return false }
  }

  game.is_solved()
}

test "in every case, a player who is short of requests wins by hints if anyone could" {
  set_time_limit(10m)
  puzzle = deal.deal(each(1..=260))
  links = accepted_links(puzzle)

  // `hint` would find these again each time.
  sound_links = puzzle.sound_links()
  for start in every_chain(puzzle, links) {
    for left in 0..=3 {
      var game = copy start
      waste_requests(edit game, leaving: left)
      expect are_hints_right(puzzle, links, game, now => hint_by(puzzle, now, () => sound_links))
    }
  }
}

type Place = Int where 0 <= it < 7
type Move = fetch(Place) | pin(u8)
type Requests = Int where 0 <= it <= 10

test "hints are right after any moves, and the game comes back from its save" (
  number: deal.CaseNumber,
  moves: List<Move>,
  left: Requests,
) {
  set_time_limit(10m)
  puzzle = deal.deal(number)
  links = accepted_links(puzzle)
  var game = Inquiry(puzzle.people)
  for move in moves {
    match move {
      :fetch(place) => _ = game.request(puzzle.family().stops[place].page)
      :pin(choice) => {
        open = links.filter(it => game.is_pinned(it.from.record) and game.can_read(it.to.record))
        if not open.is_empty() { _ = game.pin(open[choice % open.size]) }
      }
    }
  }

  waste_requests(edit game, leaving: left)
  expect Inquiry.resume(puzzle.people, json.decode<Save>(json.encode(game.saved()))) == game
  expect are_hints_right(puzzle, links, game, now => hint(puzzle, now))
}

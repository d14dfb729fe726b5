// Every way in which a player could build a chain, for the tests of hints and endings. It finds
// them by trying pins, and knows nothing of the true chain.
import ./atlas { Page, Town }
import ./case { Case }
import ./deal
import ./evidence { Link }
import ./inquiry { Inquiry, heirs_letter, suitcase }
import ./population { Record }

pub fn accepted_links(puzzle: Case) -> List<Link> {
  entries = puzzle.family().stops.map(stop => Record { household: 0, paper: :entry(stop.stage) })
  lines = ([suitcase] + entries + [heirs_letter]).flat_map(record => record.mentions())
  lines
    .flat_map(from => lines.map(to => Link { from, to }))
    .filter(link => link.from.role == link.to.role and link.from.record != link.to.record)
    .filter(link => evidence.soundness(puzzle.people, link) is some(:sound))
}

// A game for each set of records that a chain could have, with no other pages.
pub fn every_chain(puzzle: Case, links: [Link]) -> List<Inquiry> {
  var games: List<Inquiry> = [Inquiry(puzzle.people)], seen = Set<List<Int>>(), done = 0
  while done < games.size {
    for link in links {
      var game = games[done]
      if not game.is_pinned(link.from.record) or game.is_pinned(link.to.record) { continue }
      places = (game.records() + [link.to.record]).map(record => record.paper.order()).sorted()
      if game.is_solved() or seen.has(places) { continue }
      seen.add(places)
      if puzzle.people.stop(link.to.record) is some(stop) { _ = game.request(stop.page) }
      if game.pin(link) is not some(:accepted) { panic("a sound link was refused") }
      games.push(game)
    }

    done += 1
  }

  games
}

// No suitcase's family has landed by 1880.
pub fn waste_requests(edit game: Inquiry, leaving: Int) {
  for town in Town.all {
    if game.requests_left() > leaving { _ = game.request(Page { town, year: 1880 }) }
  }
}

test "the first suitcase can be returned by way of its two weddings alone" {
  puzzle = deal.deal(1)
  wins = every_chain(puzzle, accepted_links(puzzle)).filter(game => game.is_solved())
  expect wins[0].pages.map(page => page.title()) == ["Montaubry, 1890", "Orlavets, 1914"]
  expect wins.last()?.links.size == 8 and wins.any(game => game.links != game.chain())
}

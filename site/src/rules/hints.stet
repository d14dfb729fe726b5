// What the archivist says to a player who is stuck.
import ./case { Case }
import ./evidence { Link }
import ./inquiry { Inquiry }
import ./population { Record }

const advice_when_lost =
  "Too few requests are left to reach the heir. Start again, from the shelves."

// Returns none if the game is won.
pub fn hint(puzzle: Case, game: Inquiry) -> Text? {
  hint_by(puzzle, game, () => puzzle.sound_links())
}

// Finding the sound links is slow, so they're asked for only when they're needed.
fn hint_by(puzzle: Case, game: Inquiry, sound_links: fn() -> List<Link>) -> Text? {
  if game.is_solved() { return none }

  // The family's life is followed in order, unless the player can only afford a shortcut.
  step = next_step(game, puzzle.true_chain) else next_step(game, sound_links())
  link = step else return advice_when_lost
  (people, record) = (puzzle.people, link.to.record)
  name = (try people.line(link.to)).given
  pin = "Pin {name} there to {name} in {people.source(link.from.record)}."
  stop =
    people.stop(record) else return "Read letter {(try puzzle.letters.find(record)) + 1}. {pin}"
  if not game.pages.has(stop.page) { return "The page that you need is {stop.page.title()}." }
  position = try people.entries_on(stop.page).find(record)
  "Look at entry {position + 1} in {stop.page.title()}. {pin}"
}

// Where the cheapest way to the heir by these links begins, or none if the player can't afford it.
fn next_step(game: Inquiry, links: [Link]) -> Link? {
  // It goes from the chain to a new record, whose page the player has or can still ask for.
  claim if result is some(link) {
    links.has(link)
      and game.is_pinned(link.from.record)
      and not game.is_pinned(link.to.record)
      and (game.can_read(link.to.record) or game.requests_left() > 0)
  }

  needed = requests_needed(game, links)
  links
    .filter(link => game.is_pinned(link.from.record) and not game.is_pinned(link.to.record))
    .filter(link => needed.get(link.to.record) is some(count) and count <= game.requests_left())
    .min_by(link => (needed[link.to.record], -link.to.record.paper.order()))
}

// For each record, the fewest requests that would bring it and a trail from it to the heir's
// letter.
fn requests_needed(game: Inquiry, links: [Link]) -> Map<Record, Int> {
  claim every record, count in result { count >= 0 and (count > 0 or game.can_read(record)) }

  var needed = Map<Record, Int>(), has_changed = true
  needed[inquiry.heirs_letter] = 0
  while has_changed {
    has_changed = false
    for link in links {
      onward = needed.get(link.to.record) else continue
      count = if game.can_read(link.from.record) { onward } else { onward + 1 }
      if needed.get(link.from.record) is some(known) and known <= count { continue }
      needed[link.from.record] = count
      has_changed = true
    }
  }

  needed
}

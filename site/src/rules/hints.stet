// What the archivist says to a player who is stuck.
import ./case { Case }
import ./inquiry { Inquiry }

pub fn hint(puzzle: Case, game: Inquiry) -> Text? {
  link = try puzzle.next_link(game)
  (people, record) = (puzzle.people, link.to.record)
  name = (try people.line(link.to)).given
  pin = "Pin {name} there to {name} in {people.source(link.from.record)}."
  stop =
    people.stop(record) else return "Read letter {(try puzzle.letters.find(record)) + 1}. {pin}"
  if not game.pages.has(stop.page) { return "The page that you need is {stop.page.title()}." }
  position = try people.entries_on(stop.page).find(record)
  "Look at entry {position + 1} in {stop.page.title()}. {pin}"
}

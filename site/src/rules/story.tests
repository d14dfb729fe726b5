import ./atlas { Page }
import ./deal

test "a single wasted request loses the seal for thrift" {
  wastes_one = each(false, true)
  puzzle = deal.deal(1)
  var game = Inquiry(puzzle.people)
  if wastes_one { _ = game.request(Page { town: :gullwick, year: 1880 }) }
  for stop in puzzle.family().stops { _ = game.request(stop.page) }
  for link in puzzle.true_chain { _ = game.pin(link) }
  expect game.is_solved() and Seal.thrift.is_earned(game) != wastes_one
}

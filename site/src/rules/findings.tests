import ./deal
import ./inquiry

test "the explanation finds a difference just when the judge does" {
  puzzle = deal.deal(each(1, 2, 201, 202))
  entries = puzzle.family().stops.flat_map(stop => puzzle.people.entries_on(stop.page))
  lines = ([inquiry.suitcase] + entries + puzzle.letters)
    .flat_map(record => record.mentions())
    .filter_map(mention => puzzle.people.line(mention))
  for a in lines {
    for b in lines[1..] {
      expect compare(a, b).any(it => it.weight == :differs) == evidence.contradict(a, b)
    }
  }
}

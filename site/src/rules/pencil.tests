import ./deal
import ./inquiry { heirs_letter, suitcase }
import ./routes { accepted_links, every_chain }
import ./samples { blotted, entry, sample_family, siblings_family }

test "the suitcase gives its owner's age, which is worked out for the blotted line's year" {
  people = Population([blotted(sample_family(), :wedding, :age)])
  wedding = entry(:wedding)
  expect marked(people, [suitcase, wedding], wedding.head())?.age == 26
  expect marked(people, [suitcase], wedding.head())?.age is none
}

test "a later record gives a trade, but not one that only names her, or a namesake's" {
  people = Population([blotted(siblings_family(), :siblings_wedding, :trade), siblings_family()])
  wedding = entry(:siblings_wedding)
  (other, trade) = each(
    (entry(:siblings_first_lodging), "glover"),
    (suitcase, "bare"),
    (entry(:siblings_first_lodging, household: 1), "bare"),
  )
  line = try marked(people, [wedding, other], wedding.head())
  expect (line.trade?.name else "bare") == trade and line.blot == some(:trade)
}

test "the heir's letter gives a child's age, and leaves the dash for a trade" {
  people = Population([blotted(sample_family(), :third_crossing, :age)])
  crossing = entry(:third_crossing)
  line = try marked(people, [suitcase, crossing, heirs_letter], crossing.head())
  expect line.age == 9 and line.is_too_young_to_work()
}

// What a player would write, who goes by the given names on the board.
fn by_hand(line: Line, board: [Line]) -> Line {
  same_name = board.filter(it => it.given == line.given)
  ages = same_name.filter_map(it => it.age.map(age => age + line.year - it.year))
  match line.blot {
    some(:age) => Line { ..line, age: ages.last() }
    some(:trade) => Line { ..line, trade: same_name.filter_map(it => it.trade).last() }
    none => line
  }
}

test "in every case, any chain has the marks that a player could work out from the board" {
  set_time_limit(10m)
  puzzle = deal.deal(each(1..=260))
  for game in every_chain(puzzle, accepted_links(puzzle)) {
    board = game.mentions().filter_map(mention => puzzle.people.line(mention))
    expect game.mentions().filter_map(mention => game.line(mention))
      == board.map(line => by_hand(line, board))
  }
}

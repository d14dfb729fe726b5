import ./deal
import ./findings
import ./household { Blot, Household, Stage }
import ./inquiry { heirs_letter, suitcase }
import ./names { Trade }
import ./routes { accepted_links, every_chain }
import ./samples { household_of, sample_cast, sample_family, sample_stops, siblings_family }

fn blotted(home: Household, stage: Stage, blot: Blot) -> Household {
  var stops = home.stops
  stops[stage.place].blot = blot
  household_of(home.cast, stops, life: home.life)
}

fn entry(stage: Stage, household: Int = 0) -> Record { Record { household, paper: :entry(stage) } }

test "the suitcase gives its owner's age, which is worked out for the blotted line's year" {
  people = Population([blotted(sample_family(), :wedding, :age)])
  wedding = entry(:wedding)
  expect marked(people, [suitcase, wedding], wedding.head())?.age == 26
  expect marked(people, [suitcase], wedding.head())?.age is none
}

test "a later record gives a trade, but not one that only names her, or a namesake's" {
  people = Population([blotted(siblings_family(), :siblings_wedding, :trade), siblings_family()])
  wedding = entry(:siblings_wedding)
  (other, trade) = each(
    (entry(:siblings_first_lodging), "glover"),
    (suitcase, "bare"),
    (entry(:siblings_first_lodging, household: 1), "bare"),
  )
  line = try marked(people, [wedding, other], wedding.head())
  expect (line.trade?.name else "bare") == trade and line.blot == some(:trade)
}

test "the heir's letter gives a child's age, and leaves the dash for a trade" {
  people = Population([blotted(sample_family(), :third_crossing, :age)])
  crossing = entry(:third_crossing)
  line = try marked(people, [suitcase, crossing, heirs_letter], crossing.head())
  expect line.age == 9 and line.is_too_young_to_work()
}

// What a player would write, who goes by the given names on the board.
fn by_hand(line: Line, board: [Line]) -> Line {
  same_name = board.filter(it => it.given == line.given)
  ages = same_name.filter_map(it => it.age.map(age => age + line.year - it.year))
  match line.blot {
    some(:age) => Line { ..line, age: ages.last() }
    some(:trade) => Line { ..line, trade: same_name.filter_map(it => it.trade).last() }
    none => line
  }
}

test "in every case, any chain has the marks that a player could work out from the board" {
  set_time_limit(10m)
  puzzle = deal.deal(each(1..=260))
  for game in every_chain(puzzle, accepted_links(puzzle)) {
    board = game.mentions().filter_map(mention => puzzle.people.line(mention))
    expect game.mentions().filter_map(mention => game.line(mention))
      == board.map(line => by_hand(line, board))
  }
}

// Another Anton Weisskauff, who is on all the same pages with the same companions.
fn namesake(trade: Trade) -> Household {
  var cast = sample_cast()
  cast.elder.trade = trade
  household_of(cast, sample_stops())
}

// From the family's Anton at his lodging, a cooper whose trade is blotted, to a wedding's groom.
fn verdict_on(household: Int, namesakes: [Household]) -> Verdict? {
  people = Population([blotted(sample_family(), :first_lodging, :trade)] + namesakes)
  lodging = entry(:first_lodging)
  link = Link { from: lodging.head(), to: entry(:wedding, household: household).head() }
  judge(people, [suitcase, lodging], link)
}

test "a mark refuses a stranger and thins out the namesakes, but makes no link hold" {
  expect verdict_on(1, [namesake(:tanner)]) == some(:contradicted)
  expect verdict_on(0, [namesake(:tanner), namesake(:cooper)]) == some(:inconclusive(1))
  expect verdict_on(0, [namesake(:tanner), namesake(:dyer)]) == some(:rests_on_pencil(2))
  expect verdict_on(0, []) == some(:accepted)
}

// The slow way to count a mark as ink: wipe the blot off the page, and ask the ordinary judge.
fn wiped(people: Population, stage: Stage) -> Population {
  var households = people.households.map(home => home), stops = people.households[0].stops
  stops[stage.place].blot = none
  households[0] = household_of(households[0].cast, stops, life: households[0].life)
  Population(households)
}

test "in every case, a mark is judged and explained as ink, but for a pin that would rest on it" {
  set_time_limit(10m)
  puzzle = deal.deal(each(1..=260))
  (people, stops) = (puzzle.people, puzzle.family().stops)
  entries = stops.flat_map(stop => people.entries_on(stop.page))
  lines = (entries + puzzle.letters).flat_map(record => record.mentions())
  for stop in stops.filter(it => it.blot is not none) {
    from = entry(stop.stage).head()
    clean = wiped(people, stop.stage)
    for to in lines.filter(it => people.line(it)?.given == people.line(from)?.given) {
      if to.record == from.record { continue }
      link = Link { from, to }
      chain = [suitcase, heirs_letter] + stops.map(it => entry(it.stage))
      expected: Verdict? = match (evidence.judge(clean, link), evidence.judge(people, link)) {
        (some(:accepted), some(:inconclusive(namesakes))) => :rests_on_pencil(namesakes)
        (as_ink, _) => as_ink
      }

      expect judge(people, chain, link) == expected
      expect findings.compare(try marked(people, chain, from), try people.line(to))
        == findings.compare(try clean.line(from), try clean.line(to))
    }
  }
}

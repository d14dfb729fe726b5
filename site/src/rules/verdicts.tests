import ./deal
import ./findings
import ./household { Household, Stage }
import ./inquiry { heirs_letter, suitcase }
import ./names { Trade }
import ./samples { blotted, entry, household_of, sample_cast, sample_family, sample_stops }

// Another Anton Weisskauff, who is on all the same pages with the same companions.
fn namesake(trade: Trade) -> Household {
  var cast = sample_cast()
  cast.elder.trade = trade
  household_of(cast, sample_stops())
}

// From the family's Anton at his lodging, a cooper whose trade is blotted, to a wedding's groom.
fn verdict_on(household: Int, namesakes: [Household]) -> Verdict? {
  people = Population([blotted(sample_family(), :first_lodging, :trade)] + namesakes)
  lodging = entry(:first_lodging)
  link = Link { from: lodging.head(), to: entry(:wedding, household: household).head() }
  judge(people, [suitcase, lodging], link)
}

test "a mark refuses a stranger and thins out the namesakes, but makes no link hold" {
  expect verdict_on(1, [namesake(:tanner)]) == some(:contradicted)
  expect verdict_on(0, [namesake(:tanner), namesake(:cooper)]) == some(:inconclusive(1))
  expect verdict_on(0, [namesake(:tanner), namesake(:dyer)]) == some(:rests_on_pencil(2))
  expect verdict_on(0, []) == some(:accepted)
}

// The slow way to count a mark as ink: wipe the blot off the page, and go by the ink alone.
fn wiped(people: Population, stage: Stage) -> Population {
  var households = people.households.map(home => home), stops = people.households[0].stops
  stops[stage.place].blot = none
  households[0] = household_of(households[0].cast, stops, life: households[0].life)
  Population(households)
}

test "in every case, a mark is judged and explained as ink, but for a pin that would rest on it" {
  set_time_limit(10m)
  puzzle = deal.deal(each(1..=260))
  (people, stops) = (puzzle.people, puzzle.family().stops)
  entries = stops.flat_map(stop => people.entries_on(stop.page))
  lines = (entries + puzzle.letters).flat_map(record => record.mentions())
  for stop in stops.filter(it => it.blot is not none) {
    from = entry(stop.stage).head()
    clean = wiped(people, stop.stage)
    for to in lines.filter(it => people.line(it)?.given == people.line(from)?.given) {
      if to.record == from.record { continue }
      link = Link { from, to }
      chain = [suitcase, heirs_letter] + stops.map(it => entry(it.stage))
      (as_ink, as_blotted) =
        (try evidence.soundness(clean, link), try evidence.soundness(people, link))
      expected: Verdict = match (as_ink, as_blotted) {
        (:sound, :inconclusive(namesakes)) => :rests_on_pencil(namesakes)
        (:sound, _) => :accepted
        (:contradicted, _) => :contradicted
        (:inconclusive(namesakes), _) => :inconclusive(namesakes)
      }

      expect judge(people, chain, link) == expected
      expect findings.compare(try pencil.marked(people, chain, from), try people.line(to))
        == findings.compare(try clean.line(from), try clean.line(to))
    }
  }
}

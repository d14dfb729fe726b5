import ./case
import ./deal
import ./household { Stage }
import ./samples { household_of, sample_cast, sample_family, sample_stops }

const landing = Page { town: :skarhaven, year: 1884 }

// The sample family, and namesakes on all the same pages, whose Anton is a tanner.
fn two_families() -> Population {
  var cast = sample_cast()
  cast.elder.trade = :tanner
  Population([sample_family(), household_of(cast, sample_stops())])
}

fn from_suitcase(household: Int, stage: Stage) -> Link {
  Link { from: suitcase.head(), to: Record { household, paper: :entry(stage) }.head() }
}

test "ten pages can be had, and one that's held stays free" {
  var inquiry = Inquiry(two_families())
  for year in 1880..1890 { expect inquiry.request(Page { town: :skarhaven, year }) }
  expect not inquiry.request(Page { town: :skarhaven, year: 1890 })
  expect inquiry.request(landing) and inquiry.requests_left() == 0
}

test "a record can be pinned only once, and only after its page has come" {
  var inquiry = Inquiry(two_families())
  link = from_suitcase(0, :first_crossing)
  expect inquiry.pin(link) is none
  _ = inquiry.request(landing)
  expect inquiry.pin(link) == some(:accepted)
  expect inquiry.pin(link) is none
  expect inquiry.links == [link] and not inquiry.has_blundered
}

test "a namesake's records can't be pinned to the chain, or to each other" {
  var inquiry = Inquiry(two_families())
  for stop in sample_stops() { _ = inquiry.request(stop.page) }
  wrong = from_suitcase(1, :first_crossing)
  expect inquiry.pin(wrong) == some(:contradicted)
  expect inquiry.pin(Link { from: wrong.to, to: from_suitcase(1, :wedding).to }) is none
  expect inquiry.links.is_empty() and inquiry.has_blundered
}

test "in every case, the family's own record costs no seal, whichever two lines are chosen" {
  set_time_limit(10m)
  for number in 1..=deal.case_count {
    puzzle = deal.deal(number)
    for done, next in puzzle.true_chain {
      var game = case.follow(puzzle.people, puzzle.true_chain[..done])
      if puzzle.people.stop(next.to.record) is some(stop) { _ = game.request(stop.page) }
      for from in game.mentions() {
        for to in next.to.record.mentions() {
          var trial = copy game
          _ = trial.pin(Link { from, to })
          expect not trial.has_blundered
        }
      }
    }
  }
}

test "the search goes on from the latest record, and not the last one pinned" {
  var inquiry = Inquiry(two_families())
  for stop in sample_stops() { _ = inquiry.request(stop.page) }
  for stage in [Stage.wedding, :first_crossing] {
    expect inquiry.pin(from_suitcase(0, stage)) == some(:accepted)
  }

  expect inquiry.latest().paper == :entry(:wedding)
}

type Forgery = unheld_page | stranger | loose_end | two_people | no_such_line | repeated

test "a saved link that the rules would refuse is dropped, and those around it are kept" {
  (first, last) = (from_suitcase(0, :first_crossing), from_suitcase(0, :wedding))
  lodging = from_suitcase(0, :first_lodging)
  forged = match each(Forgery.all) {
    :unheld_page => from_suitcase(0, :second_crossing)
    :stranger => from_suitcase(1, :first_lodging)
    :loose_end => Link { ..lodging, from: last.to }
    :two_people => Link { ..lodging, to: Mention { ..lodging.to, role: :sibling } }
    :no_such_line => Link { ..lodging, to: Mention { ..lodging.to, role: :child } }
    :repeated => first
  }

  saved = Save { pages: sample_stops()[..3].map(stop => stop.page), links: [first, forged, last] }
  expect Inquiry.resume(two_families(), saved).saved() == Save { ..saved, links: [first, last] }
}

test "a save with too many pages keeps the first ten different ones" {
  pages = List.filled_by(12, i => Page { town: :skarhaven, year: 1880 + i })
  expect Inquiry.resume(two_families(), Save { pages: [pages[0]] + pages }).pages == pages[..10]
}

import ./household { Stage }
import ./samples { household_of, sample_cast, sample_family, sample_stops }

const landing = Page { town: :skarhaven, year: 1884 }

// The sample family, and namesakes on all the same pages, whose Anton is a tanner.
fn two_families() -> Population {
  var cast = sample_cast()
  cast.elder.trade = :tanner
  Population { households: [sample_family(), household_of(cast, sample_stops())] }
}

fn from_suitcase(household: Int, stage: Stage) -> Link {
  Link { from: suitcase.head(), to: Record { household, paper: :entry(stage) }.head() }
}

test "ten pages can be had, and one that's held stays free" {
  var inquiry = Inquiry()
  for year in 1880..1890 { expect inquiry.request(Page { town: :skarhaven, year }) }
  expect not inquiry.request(Page { town: :skarhaven, year: 1890 })
  expect inquiry.request(landing) and inquiry.requests_left() == 0
}

test "a record can be pinned only once, and only after its page has come" {
  var inquiry = Inquiry()
  link = from_suitcase(0, :first_crossing)
  expect inquiry.pin(two_families(), link) is none
  _ = inquiry.request(landing)
  expect inquiry.pin(two_families(), link) == some(:accepted)
  expect inquiry.pin(two_families(), link) is none
  expect inquiry.links == [link] and not inquiry.has_blundered
}

test "a namesake's records can't be pinned to the chain, or to each other" {
  var inquiry = Inquiry()
  for stop in sample_stops() { _ = inquiry.request(stop.page) }
  wrong = from_suitcase(1, :first_crossing)
  expect inquiry.pin(two_families(), wrong) == some(:contradicted)
  expect inquiry.pin(two_families(), Link { from: wrong.to, to: from_suitcase(1, :wedding).to })
    is none
  expect inquiry.links.is_empty() and inquiry.has_blundered
}

test "the search goes on from the latest record, and not the last one pinned" {
  var inquiry = Inquiry()
  for stop in sample_stops() { _ = inquiry.request(stop.page) }
  for stage in [Stage.wedding, :first_crossing] {
    expect inquiry.pin(two_families(), from_suitcase(0, stage)) == some(:accepted)
  }

  expect inquiry.latest().paper == :entry(:wedding)
}

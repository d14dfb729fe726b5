import ./samples { household_of, sample_cast, sample_family, sample_stops }

test "a page has the entries of its own town and year, in order of date" {
  var late = sample_stops()
  late[0].day = 200
  people = Population([household_of(sample_cast(), late), sample_family()])
  expect people.entries_on(Page { town: :skarhaven, year: 1884 }).map(it => it.household) == [1, 0]
  expect people.entries_on(Page { town: :skarhaven, year: 1885 }).is_empty()
  expect people.entries_on(Page { town: :gullwick, year: 1884 }).is_empty()
}

test "someone who is in no record isn't counted" {
  childless = household_of(sample_cast(), sample_stops()[..3])
  people = Population([sample_family(), childless])
  expect people.all_who_fit([:given("Anton")]).size == 2
  expect people.all_who_fit([:given("Vera")]) == [PersonId { household: 0, role: :child }]
}

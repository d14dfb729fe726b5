import ./samples { person, household_of, sample_cast, sample_family, sample_stops, stop }

test "a family gets just two vague remarks, and nothing else about it changes" (seed: u32) {
  var rng = random.new(seed)
  stops = blurred(edit rng, sample_family(), in_a_family).stops
  expect stops.count(it => it.other_year is not none) == 2
  expect stops.map(it => Stop { ..it, other_year: none }) == sample_stops()
}

const unborn = person("Vera", :weiss, :female, 1930, :printer)

test "the other year is never the entry's own, or past the end of the books" (seed: u32) {
  var rng = random.new(seed)
  for (landed, lodged, other) in [
    (1884, 1885, some(1886)), (1922, 1924, 1923), (1923, 1924, none),
  ] {
    stops = [stop(:first_crossing, :skarhaven, landed), stop(:first_lodging, :dunmarrow, lodged)]
    home = household_of(household.Cast { ..sample_cast(), child: unborn }, stops)
    expect blurred(edit rng, home, 1).stops[1].other_year == other
  }
}

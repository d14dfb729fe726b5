import ./samples { household_of, late_family, sample_cast, sample_stops, siblings_family }

fn remarks_on(day: household.DayOfYear) -> List<Text> {
  home = household_of(sample_cast(), sample_stops().map(stop => Stop { ..stop, day }))
  home.stops.map(stop => remark(home, stop))
}

test "a remark can count the years" {
  expect remarks_on(0) == [
    "Went inland to lodge 1 year later.",
    "Left for Anton's wedding 3 years later.",
    "The couple sailed abroad 2 years later.",
    "Went inland to lodge 3 years later.",
    "Anton died here. The others sailed abroad 8 years later.",
    "Papers sent on for the child's wedding 13 years later.",
    "Settled in this country.",
  ]
}

test "a remark can give an age" {
  expect remarks_on(1)[1] == "Left for Anton's wedding when Anton was 26."
  expect remarks_on(1)[4] == "Anton died here. The others sailed abroad when Vera was 9."
}

test "a remark can go by the almanac" {
  expect remarks_on(3)[1] == "Left for Anton's wedding 1 year after the Comet."
  expect remarks_on(3)[2] == "The couple sailed abroad 1 year before the Herring Glut."
  expect When.near(:whale, 0).text("Vera") == "in the year of the White Whale"
}

test "the remarks on a late wedding tell of no death" {
  home = late_family()
  expect home.stops.map(stop => remark(home, stop)) == [
    "Went inland to lodge 1 year later.",
    "The two sailed abroad 3 years later.",
    "Left for Anton's wedding 2 years later.",
    "Went on to lodge 3 years later.",
    "The family sailed abroad 8 years later.",
    "Papers sent on for the child's wedding 13 years later.",
    "Settled in this country.",
  ]
}

test "the remarks on the sibling's line tell of her wedding, and then of the owner's death" {
  home = siblings_family()
  expect home.stops.map(stop => remark(home, stop)) == [
    "Left for Ilse's wedding 2 years later.",
    "Went on to lodge 2 years later.",
    "Anton died here. The others sailed abroad 2 years later.",
    "Went inland to lodge 3 years later.",
    "The family sailed abroad 8 years later.",
    "Papers sent on for the child's wedding 13 years later.",
    "Settled in this country.",
  ]
}

// The remark beside the first lodging, of 1885, when it gives these years for the wedding.
fn vague_remark(day: household.DayOfYear, true_year: atlas.Year, other_year: atlas.Year) -> Text {
  var stops = sample_stops()[..3].map(stop => Stop { ..stop, day })
  (stops[2].page.year, stops[2].other_year) = (true_year, other_year)
  remark(household_of(sample_cast(), stops), stops[1])
}

test "a vague remark gives two years running, in the same words whichever is true" {
  cases: List<(household.DayOfYear, atlas.Year, Text)> = [
    (0, 1886, "1 or 2 years later"),
    (0, 1887, "2 or 3 years later"),
    (1, 1890, "when Anton was 28 or 29"),
    (3, 1886, "3 or 4 years after the Great Frost"),
    (3, 1887, "4 or 5 years after the Great Frost"),
    (3, 1888, "1 or 2 years after the Comet"),
    (3, 1889, "2 or 3 years after the Comet"),
  ]
  for (day, year, words) in cases {
    expect vague_remark(day, year, year + 1) == "Left for Anton's wedding {words}."
    expect vague_remark(day, year + 1, year) == "Left for Anton's wedding {words}."
  }

  expect When.near(:frost, -2).text("Vera", is_vague: true) == "1 or 2 years before the Great Frost"
}

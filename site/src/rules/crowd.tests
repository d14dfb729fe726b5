import ./population { Population }

fn crowd_of(seed: u32, lived: [Life]) -> List<Household> {
  var rng = random.new(seed), households = List<Household>()
  fill_pages(edit rng, edit households, lived)
  households
}

test "every page has four or five entries" {
  people = Population(crowd_of(each(1, 2, 3), Life.all[..each(1, 3)]))
  for year in 1880..=1924 {
    for town in Town.all { expect 4 <= people.entries_on(Page { town, year }).size <= 5 }
  }
}

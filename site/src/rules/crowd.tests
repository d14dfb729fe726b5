import ./clerks
import ./population { Population }

fn crowd_of(seed: u32) -> List<Household> {
  var rng = random.new(seed), households = List<Household>()
  fill_pages(edit rng, edit households)
  households
}

test "every page has four or five entries" {
  people = Population { households: crowd_of(each(1, 2, 3)) }
  for year in 1880..=1924 {
    for town in Town.all { expect 4 <= people.entries_on(Page { town, year }).size <= 5 }
  }
}

test "each spelling is what that page's clerk makes of the one before" {
  for home in crowd_of(each(1, 2, 3)) {
    var papers = Map.of(household.Role.all, role => (role, home.cast.get(role).surname.original()))
    for stop in home.stops {
      if stop.stage == :second_lodging { papers[:child] = papers.get(:elder) else "" }
      for role in household.party_at(stop.stage) {
        written = clerks.clerk_of(stop.page.town).write(papers.get(role) else "")
        expect home.spelling(role, stop.page.year).lower_ascii() == written
        papers[role] = written
      }
    }
  }
}

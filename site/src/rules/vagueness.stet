// Makes some of a household's remarks give two years running.
import random { Rng }
import ./atlas { Year }
import ./household { Household, Stop }

// That's of the six in a whole life that lead to another page.
pub const in_a_family = 2

// The same household, with this many vague remarks.
pub fn blurred(edit rng: Rng, home: Household, count: Int) -> Household {
  var stops = copy home.stops
  for _ in 0..count {
    // The side comes first, since fewer remarks have room for an earlier year than for a later.
    side = if rng.below(2) == 0 { -1 } else { 1 }
    found = rng.choice(openings(stops, side)) else rng.choice(openings(stops, -side))
    (at, year) = found else break
    stops[at].other_year = year
  }

  Household.checked(home.homeland, home.life, home.cast, stops) else panic("a remark misleads")
}

// Each of a stranger's remarks is as likely to be vague as one of the family's.
pub fn blurred_by_chance(edit rng: Rng, home: Household) -> Household {
  leads_in_a_life = household.stages_of(home.life).size - 1
  var count = 0
  for _ in 1..home.stops.size {
    if rng.below(leads_in_a_life) < in_a_family { count += 1 }
  }

  blurred(edit rng, home, count)
}

// The entries that could still be given another year on this side of their own, with that year.
fn openings(stops: [Stop], side: Int) -> List<(Int, Year)> {
  var found = List<(Int, Year)>()
  for at in 1..stops.size {
    year = Year.of(stops[at].page.year + side) else continue
    if stops[at].other_year is none
        and household.could_be_mistaken(stops[at - 1], stops[at], year) {
      found.push((at, year))
    }
  }

  found
}

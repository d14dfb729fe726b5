// The heir's three rivals, who are namesakes that married in the same year in other countries.
import random { Rng }
import ./atlas { Country, Page }
import ./household { Cast, Household, Role }
import ./lives
import ./names
import ./namesakes { Difference }
import ./records { Line }

const rival_count = 3

fn weddings_abroad(edit rng: Rng, family: Household) -> List<Page>? {
  wedding = (try family.stop_at(:childs_wedding)).page
  abroad = rng.sample(Country.all.filter(country => country != wedding.town.country), rival_count)
  abroad.map(country => Page { ..wedding, town: country.town(:marriages) })
}

// The front room's rivals each differ from the heir in one detail, so the heir is the only claimant
// with nothing unusual.
pub fn rivals_with_one_difference(edit rng: Rng, family: Household) -> List<Household>? {
  pages = try weddings_abroad(edit rng, family)
  var rivals = List<Household>()
  for i, difference in rng.sample(Difference.all, rival_count) {
    rivals.push(
      try namesakes.lookalike(edit rng, family, family.cast, :letter, pages[i], difference)
    )
  }

  rivals
}

// In the back room, two or more details split the claimants two and two. The rivals take turns to
// side with the heir on one, and the other two share a second version of it.
pub fn rivals_split_in_pairs(edit rng: Rng, family: Household) -> List<Household>? {
  pages = try weddings_abroad(edit rng, family)
  split_count = rng.between(2, Difference.all.size)
  var models = List.filled(rival_count, family.cast)
  for turn, detail in rng.sample(Difference.all, split_count) {
    other = with_another(edit rng, family.cast, detail)
    for i in 0..rival_count {
      if i != turn % rival_count { adopt(edit models[i], other, detail) }
    }
  }

  var rivals = List<Household>()
  for i, model in models {
    rivals.push(try namesakes.lookalike(edit rng, family, model, :letter, pages[i], none))
  }

  rivals
}

// The cast with this detail of the child's letter changed.
fn with_another(edit rng: Rng, take cast: Cast, detail: Difference) -> Cast {
  match detail {
    // It goes either way alike, so that neither the older pair nor the younger is the better guess.
    :age => cast.child.born += lives.pick(edit rng, [-2, -1, 1, 2])
    :trade => cast.child = namesakes.varied(edit rng, cast.child, :trade)
    :surname => cast.child.surname = cast.child.surname.twin()
    :company => {
      taken = Role.all.map(role => cast.get(role).given)
      unused = names.given_names(cast.in_law.sex).filter(name => not taken.has(name))
      cast.in_law.given = lives.pick(edit rng, unused)
    }
  }

  cast
}

fn adopt(edit cast: Cast, other: Cast, detail: Difference) {
  match detail {
    :age => cast.child.born = other.child.born
    :trade => cast.child.trade = other.child.trade
    :surname => cast.child.surname = other.child.surname
    :company => cast.in_law.given = other.in_law.given
  }
}

fn agree(a: Line, b: Line, detail: Difference) -> Bool {
  match detail {
    :age => a.age == b.age
    :trade => a.trade == b.trade
    :surname => a.surname == b.surname
    :company => a.companions == b.companions
  }
}

// Whether these letters would do for the back room.
pub fn none_stands_out(letters: [Line]) -> Bool {
  // No detail makes one letter rarer or commoner than another, and no letter is another's double.
  claim if result {
    every detail: Difference {
      every a in letters {
        every b in letters {
          letters.count(it => agree(it, a, detail)) == letters.count(it => agree(it, b, detail))
        }
      }
    }
  }

  claim if result {
    every i, a in letters {
      every b in letters[..i] {
        a.given == b.given
          and (a.age, a.trade, a.surname, a.companions) != (b.age, b.trade, b.surname, b.companions)
      }
    }
  }

  letters.size == rival_count + 1 and letters.all(letter => {
    letter.given == letters[0].given
      and Difference.all.all(detail => letters.count(it => agree(it, letter, detail)) is 2 | 4)
      and letters.count(it => Difference.all.all(detail => agree(it, letter, detail))) == 1
  })
}

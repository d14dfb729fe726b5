// Makes unrelated households that are easy to mistake for the family.
import random { Rng }
import ./atlas { Page }
import ./household { Cast, Household, Person, Role, Stage, Stop, party_at }
import ./lives { Course, Lineage }
import ./names { Trade }
import ./records { Paper }

// The one thing by which the head of such a household gives it away.
pub type Difference = age | trade | company | surname

// A difference is fair only if the player can know better by then. The child's trade is first
// written down at their wedding, and the suitcase, which names the elder and the sibling, has just
// half of the surname.
pub fn fair_differences(stage: Stage) -> List<Difference> {
  if stage.head() == :child { return [:age, :company, :surname] }
  party = party_at(stage)
  is_like_the_tag = party.has(:elder) and party.has(:sibling)
  if is_like_the_tag { [:age, :trade, :company] } else { [:age, :trade, :company, :surname] }
}

// Where the family isn't on the page to compare with, a namesake has to be at odds with its earlier
// records. Other companions wouldn't be, since people part and meet.
pub fn plain_differences(stage: Stage) -> List<Difference> {
  fair_differences(stage).filter(difference => difference is :age | :trade)
}

// A household whose paper resembles the model's, and whose head has only this difference, if any.
// It's on this page at that stage, and on no other where the family may be. Returns none if chance
// doesn't come up with one.
pub fn lookalike(
  edit rng: Rng,
  family: Household,
  model: Cast,
  paper: Paper,
  page: Page,
  difference: Difference?,
) -> Household? {
  stage = paper.stage()
  for _ in 0..100 {
    course = lives.course_through(edit rng, family.life, stage, page)
    cast = lookalike_cast(edit rng, model, course, paper, difference)
    var stops = lives.stops_along(edit rng, course)
    if stops.any(stop => stop.page != page and family.may_be_on(stop.page)) { continue }
    for edit stop in stops {
      if stop.stage == stage and hides(stop, difference) { stop.blot = none }
    }

    if Household.checked(course.countries[0], course.life, cast, stops) is some(home) {
      return home
    }
  }

  none
}

fn hides(stop: Stop, difference: Difference?) -> Bool {
  (stop.blot, difference) is (some(:age), some(:age)) | (some(:trade), some(:trade))
}

fn lookalike_cast(
  edit rng: Rng,
  real: Cast,
  course: Course,
  paper: Paper,
  difference: Difference?,
) -> Cast {
  head = real.get(paper.stage().head())
  surname = if difference == :surname { head.surname.twin() } else { head.surname }
  lineage = Lineage { surname, elder: real.elder.sex, child: real.child.sex }
  var cast =
    lives.cast_for(edit rng, course, lineage, avoided: Role.all.map(role => real.get(role).given))
  for role in paper.named() {
    if role == paper.stage().head() {
      cast.get(role) = varied(edit rng, head, difference)
    } else if difference != :company {
      // Companions always differ in something, so the family's own can settle a blotted entry.
      is_by_age = role == :child or rng.below(2) == 0
      cast.get(role) = varied(edit rng, real.get(role), if is_by_age { :age } else { :trade })
    }

    if role is :elder | :sibling | :child { cast.get(role).surname = surname }
  }

  cast
}

pub fn varied(edit rng: Rng, take person: Person, difference: Difference?) -> Person {
  if difference == :age { person.born += lives.pick(edit rng, [-4, -3, -2, -1, 2, 3]) }
  if difference == :trade {
    person.trade = lives.pick(edit rng, Trade.all.filter(trade => trade != person.trade))
  }

  person
}

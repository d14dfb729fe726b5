import ./household { Blot, Cast, Role, Stage }
import ./population { Record }
import ./samples { household_of, sample_cast, sample_stops }

// The sample family, with a blot in its first boardinghouse book, and a second household.
fn with_namesakes(cast: Cast, blot: Blot? = none) -> Population {
  var stops = sample_stops()
  stops[1].blot = blot
  Population([household_of(sample_cast(), stops), household_of(cast, sample_stops())])
}

fn mention(household: Int, stage: Stage, role: Role) -> Mention {
  Mention { record: Record { household, paper: :entry(stage) }, role }
}

// From the sample family's first crossing to a household's first lodging.
fn link_to(household: Int, role: Role) -> Link {
  Link { from: mention(0, :first_crossing, role), to: mention(household, :first_lodging, role) }
}

fn older_namesakes() -> Cast {
  var cast = sample_cast()
  cast.elder.born -= 1
  cast.sibling.born -= 1
  cast
}

test "one year of age is enough to tell namesakes apart" {
  people = with_namesakes(older_namesakes())
  expect soundness(people, link_to(0, :elder)) == some(:sound)
  expect soundness(people, link_to(1, :elder)) == some(:contradicted)
}

test "a true link is refused if a blot lets a namesake in, and a companion's line can settle it" {
  people = with_namesakes(older_namesakes(), blot: :age)
  expect soundness(people, link_to(0, :elder)) == some(:inconclusive(1))
  expect soundness(people, link_to(0, :sibling)) == some(:sound)
}

test "a companion tells apart namesakes of one age and trade" {
  var cast = sample_cast()
  cast.sibling.given = "Olga"
  expect soundness(with_namesakes(cast), link_to(0, :elder)) == some(:sound)
  expect soundness(with_namesakes(cast), link_to(1, :elder)) == some(:inconclusive(1))
}

test "half a surname doesn't exclude a look-alike, though a whole one does" {
  var cast = sample_cast()
  cast.elder.surname = cast.elder.surname.twin()
  cast.child.surname = cast.elder.surname
  people = with_namesakes(cast)
  tag = Record { household: 0, paper: :suitcase }.head()
  expect soundness(people, Link { from: tag, to: mention(0, :first_crossing, :elder) })
    == some(:inconclusive(1))
  expect soundness(people, link_to(0, :elder)) == some(:sound)
  expect soundness(people, link_to(1, :elder)) == some(:contradicted)
}

test "a line that doesn't exist gets no verdict" {
  people = with_namesakes(older_namesakes())
  expect soundness(people, link_to(2, :elder)) is none
    and soundness(people, link_to(0, :child)) is none
}

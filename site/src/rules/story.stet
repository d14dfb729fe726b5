// What really happened, as it's told once the suitcase has gone home.
import ./clerks
import ./household { Household, Life, Person, Stop }
import ./inquiry { Inquiry }
import ./names { Sex, Trade }

// `respelled_by` names the clerk, if this is where the spelling changed.
pub data Chapter { key year: Int, event: Text, spelling: Text, respelled_by: Text? }

pub fn chapters(family: Household) -> List<Chapter> {
  family.stops.map(stop => {
    (head, year) = (stop.stage.head(), stop.page.year)
    spelling = family.spelling(head, year)
    has_changed = spelling != family.spelling(head, year - 1)
    respelled_by: Text? = if has_changed { clerks.clerk_of(stop.page.town).name } else { none }
    Chapter { year, event: event_at(family, stop), spelling, respelled_by }
  })
}

fn event_at(family: Household, stop: Stop) -> Text {
  (cast, town) = (family.cast, stop.page.town)
  (elder, sibling) = (cast.elder.given, cast.sibling.given)
  (spouse, child) = (cast.spouse.given, cast.child.given)
  match stop.stage {
    :first_crossing => "{elder} and {sibling} leave {family.homeland.title} for {town.title}."
    :first_lodging => "They take rooms at {town.house}."
    :wedding | :late_wedding => "{elder} marries {spouse} in {town.title}."
    :second_crossing => "The couple sail to {town.title}. {sibling} stays."
    :second_lodging | :siblings_second_lodging => "They bring little {child} to {town.title}."
    :third_crossing => "After {elder}'s death, {spouse} takes {child} to {town.title}."
    :childs_wedding => "{child} marries {cast.in_law.given} in {town.title}."
    :late_second_crossing => "They sail on together to {town.title}."
    :late_third_crossing => "The three sail to {town.title}. {sibling} stays."
    :siblings_wedding => "{sibling} marries {spouse} in {town.title}, with {elder} as witness."
    :siblings_first_lodging => "All three take rooms at {town.house}."
    :siblings_second_crossing => "After {elder}'s death, the couple sail to {town.title}."
    :siblings_third_crossing => "The three sail to {town.title}."
  }
}

// What the heir says on opening the suitcase.
pub fn thanks(family: Household) -> Text {
  (cast, writer) = (family.cast, letter_writer(family).given)
  heirloom = "my {kinship(family.life, cast.elder.sex)}'s {keepsake(cast.elder.trade)}"
  sent = if family.life == :siblings_line { "wrote to {cast.sibling.given}" } else { "sent us" }
  pictured = if family.life == :early_wedding {
    "a face that I had forgotten"
  } else {
    "my parents and me"
  }

  surname = names.capitalized(cast.elder.surname.original())
  "Here is {heirloom}, and every letter that {writer} {sent}, and a photograph of {pictured}. "
    + "So we began as {surname}! Thank you for finding us."
}

// The letters in the suitcase are from the sibling who stayed behind, or else are love letters.
pub fn letter_writer(family: Household) -> read Person {
  family.cast.get(if family.life == :siblings_line { :spouse } else { :sibling })
}

// What the suitcase's owner is to the heir.
table kinship(life: Life, owner: Sex) -> Str {
  :siblings_line | :female => "aunt"
  :siblings_line | :male   => "uncle"
  _              | :female => "mother"
  _              | :male   => "father"
}

table keepsake(trade: Trade) -> Str {
  :baker   => "rolling pin"
  :binder  => "bone folder"
  :brewer  => "pewter tasting cup"
  :cook    => "book of recipes"
  :cooper  => "drawknife"
  :dyer    => "book of colors"
  :glover  => "last pair of gloves"
  :hatter  => "brim iron"
  :joiner  => "little plane"
  :miller  => "brass scoop"
  :potter  => "first good bowl"
  :printer => "composing stick"
  :saddler => "awl"
  :tailor  => "tape measure"
  :tanner  => "leather apron"
  :weaver  => "shuttle"
}

pub table Seal | title: Str {
  thrift       | "No request wasted"
  care         | "No pin refused"
  wit          | "No hint taken"
}

pub fn Seal.is_earned(self, game: Inquiry) -> Bool {
  // A request is wasted unless it's for the town and a year that one of the family's entries has.
  claim if self == :thrift {
    result == every page in game.pages {
      any stop in game.people.households[inquiry.family].stops {
        page.town == stop.page.town
          and (page.year == stop.page.year or stop.other_year == page.year)
      }
    }
  }

  match self {
    // A page that has the family isn't wasted, even if the chain passes it by. Nor is the other
    // page of a vague remark.
    :thrift => game.pages.all(page => game.people.households[inquiry.family].may_be_on(page))
    :care => not game.has_blundered
    :wit => not game.was_helped
  }
}

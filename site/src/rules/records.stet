// What is written down about a household, and the facts that a reader can take from it.
import json { Json }
import ./atlas
import ./household { Blot, Household, Role, Stage, Stop, party_at }
import ./names { Stem, Surname, Trade }
import ./readings

// Besides its entries in the books, a household may leave a suitcase or write to claim one.
pub type Paper = suitcase | entry(Stage) | letter

pub Paper is Json

// The stage that a household has to have reached for the paper to exist.
pub fn Paper.stage(self) -> Stage {
  match self {
    :suitcase => :first_crossing
    :entry(stage) => stage
    :letter => :childs_wedding
  }
}

// Its place in a life: 0 for the suitcase, then the entries, and then the letter.
pub fn Paper.order(self) -> Int {
  match self {
    :suitcase => 0
    :entry(stage) => stage.place + 1
    :letter => Stage.childs_wedding.place + 2
  }
}

// Everyone whose given name is on the paper.
pub fn Paper.named(self) -> List<Role> {
  if self == :letter { [:child, :in_law] } else { party_at(@stage()) }
}

// Those of them who have a line of their own.
pub fn Paper.described(self) -> List<Role> {
  if self is :entry(stage) { party_at(stage) } else { [@stage().head()] }
}

// One person, as one paper has them.
pub data Line {
  given: Text,
  surname: Surname,
  spelling: Text,
  is_torn: Bool,  // Only the stem of the surname can be read.
  year: Int,
  age: Int?,
  trade: Trade?,
  blot: Blot?,
  companions: List<Text>,
}

pub type Fact =
  | given(Text)
  | stem(Stem)
  | surname(Surname)
  | born(Int)
  | trade(Trade)
  | companion(Text)

pub fn Line.facts(self) -> List<Fact> {
  var facts: List<Fact> = [:given(@given), :stem(@surname.stem)]
  if not @is_torn { facts.push(:surname(@surname)) }
  if @age is some(age) { facts.push(:born(@year - age)) }
  if @trade is some(trade) { facts.push(:trade(trade)) }
  facts + @companions.map(given => Fact.companion(given))
}

// Whether a player could take the fact from the line. It doesn't read `surname`, which is never
// shown.
pub spec fn Line.shows(self, fact: Fact) -> Bool {
  match fact {
    :given(given) => @given == given
    :stem(stem) => readings.starts_as(@spelling, stem)
    :surname(surname) => readings.reads_as(@spelling, surname)
    :born(year) => @age is some(age) and year + age == @year
    :trade(trade) => @trade == trade
    :companion(given) => @companions.has(given)
  }
}

// The judge goes by all that the player can read in a line, and by nothing else.
pub proof fn facts_are_shown(home: Household, paper: Paper, role: Role) {
  claim if read_line(home, paper, role) is some(line) {
    every fact: Fact { line.facts().has(fact) == line.shows(fact) }
  }

  if read_line(home, paper, role) is some(line) {
    if line.is_torn {
      readings.half_is_legible(line.surname.stem)
    } else {
      readings.whole_is_legible(line.spelling, line.surname)
    }
  }
}

pub fn Fact.is_true_of(self, home: Household, role: Role) -> Bool {
  person = home.cast.get(role)
  match self {
    :given(given) => person.given == given
    :stem(stem) => person.surname.stem == stem
    :surname(surname) => person.surname == surname
    :born(year) => person.born == year
    :trade(trade) => person.trade == trade
    :companion(given) => home.keeps_company(role, given)
  }
}

// Returns none if the household has no such paper, or this person has no line on it.
pub fn read_line(home: Household, paper: Paper, role: Role) -> Line? {
  // A record may leave things out, but it never says anything false.
  claim if result is some(line) {
    home.has(role) and line.facts().all(fact => fact.is_true_of(home, role))
  }

  // An entry or a signature has the surname as the clerks have left it by then. No clerk wrote the
  // tag, which has the start of the original.
  claim if result is some(line) {
    line.is_torn == (paper == :suitcase)
      and line.spelling.bytes == names.with_capital(
        if line.is_torn {
          home.cast.get(role).surname.stem.name.bytes
        } else {
          household.on_papers(home.life, home.cast, home.stops, role, line.year)
        }
      )
  }

  // An entry has its page's year, and a letter is written after the last of them.
  claim if result is some(line) {
    match paper {
      :suitcase => true
      :entry(stage) => any stop in home.stops {
        stop.stage == stage and stop.page.year == line.year
      }
      :letter => line.year > atlas.last_year
    }
  }

  stop = try home.stop_at(paper.stage())
  if not paper.described().has(role) { return none }
  person = home.cast.get(role)
  year = year_of(home, paper, stop)
  age = year - person.born
  blot = if paper is :entry(stage) and role == stage.head() { stop.blot } else { none }
  is_torn = paper == :suitcase
  Line {
    given: person.given,
    surname: person.surname,
    spelling: if is_torn {
      names.capitalized(person.surname.stem.name)
    } else {
      home.spelling(role, year)
    },
    is_torn,
    year,
    age: if blot is some(:age) { none } else { age },
    trade: if blot is some(:trade) or age < household.working_age { none } else { person.trade },
    blot,
    companions: paper.named()
      .filter(other => other != role)
      .map(other => home.cast.get(other).given),
  }
}

fn year_of(home: Household, paper: Paper, stop: Stop) -> Int {
  match paper {
    // The suitcase was a present for coming of age.
    :suitcase => home.cast.elder.born + household.marrying_age
    :entry(_) => stop.page.year
    :letter => atlas.present_year
  }
}

pub fn Line.name(self) -> Text { "{@given} {@spelling}{if @is_torn { "…" } else { "" }}" }

pub fn Line.is_too_young_to_work(self) -> Bool { @trade is none and @blot is not some(:trade) }

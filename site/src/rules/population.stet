// Everyone in the archives. Every page is read out of these same households.
import fields
import json { Json }
import ./atlas { Page }
import ./household { Household, Role, Stop }
import ./records { Fact, Line, Paper }

// It's frozen so that a case and its games can share it without copying.
pub data Population { households: Frozen<List<Household>> }

pub fn Population.new(take households: List<Household>) -> Population {
  Population { households: Frozen.of(households) }
}

pub data PersonId { household: Int, role: Role }

pub data Record { household: Int, paper: Paper }

// One person's line in one record.
pub data Mention { record: Record, role: Role }

pub Record is Json
pub Mention is Json
pub Mention is fields.Fields

pub fn Mention.person(self) -> PersonId { PersonId { household: @record.household, role: @role } }

pub fn Record.mentions(self) -> List<Mention> {
  @paper.described().map(role => Mention { record: self, role })
}

pub fn Record.head(self) -> Mention { Mention { record: self, role: @paper.stage().head() } }

pub fn Population.line(self, mention: Mention) -> Line? {
  claim if result is some(line) { @fits(mention.person(), line.facts()) }
  claim if result is not none { mention.record.paper.described().has(mention.role) }

  home = try @households.get(mention.record.household)
  records.read_line(home, mention.record.paper, mention.role)
}

// Being named as a companion isn't having a line.
pub fn Population.has_line_for(self, given: Str, record: Record) -> Bool {
  Role.all.any(role => @line(Mention { record, role }) is some(line) and line.given == given)
}

// Where a record is in the books. A suitcase or a letter isn't in any.
pub fn Population.stop(self, record: Record) -> Stop? {
  :entry(stage) = record.paper else return none
  (try @households.get(record.household)).stop_at(stage)
}

// What the page calls a record.
pub fn Population.source(self, record: Record) -> Text {
  if @stop(record) is some(stop) { return stop.page.title() }
  line = @line(record.head()) else panic("a record has a head")
  "{if record.paper == :suitcase { "Suitcase" } else { "Letter" }}, {line.year}"
}

spec fn Population.is_on(self, record: Record, page: Page) -> Bool {
  @stop(record) is some(stop) and stop.page == page
}

// The entries on a page, in order of date.
pub fn Population.entries_on(self, page: Page) -> List<Record> {
  claim every record: Record { result.has(record) == @is_on(record, page) }

  var found = List<(Int, Record)>()
  for index, home in @households {
    for at, stop in home.stops {
      invariant every record: Record {
        is_done = record.household < index
          or (record.household == index
            and record.paper.stage().place < home.stops[0].stage.place + at)
        found.any(it => it.1 == record) == (is_done and @is_on(record, page))
      }

      entry = Record { household: index, paper: :entry(stop.stage) }

      // No household has a stage twice, so the record leads back to this very stop.
      prove @stop(entry) == stop
      if stop.page == page { found.push((stop.day, entry)) }
    }
  }

  found.sorted_by(((day, _)) => day).map(((_, record)) => record)
}

// Whether there is such a person, and all of these facts are true of them.
pub fn Population.fits(self, id: PersonId, facts: [Fact]) -> Bool {
  home = @households.get(id.household) else return false
  facts.all(fact => fact.is_true_of(home, id.role)) and home.has(id.role)
}

pub fn Population.all_who_fit(self, facts: [Fact]) -> List<PersonId> {
  claim every id: PersonId { result.has(id) == @fits(id, facts) }

  var found = List<PersonId>()
  for index in 0..@households.size {
    invariant every id: PersonId { found.has(id) == (id.household < index and @fits(id, facts)) }

    members = Role.all.map(role => PersonId { household: index, role })
    found += members.filter(id => @fits(id, facts))
  }

  found
}

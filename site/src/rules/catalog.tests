// A suitcase's number means the same case to everyone, in every release, and saves depend on that.
// catalog.txt has a line for each case as it was first released. If a test here fails, the change
// has put other families under people's games, so mend the change and leave that file as it is.
import crc
import ./atlas
import ./case { Case }
import ./deal { CaseNumber }
import ./household { Household, Role }
import ./inquiry
import ./labels
import ./leads
import ./story

const catalog: Str = embed "catalog.txt"

fn all_about(home: Household) -> Text {
  var text = "{home.homeland.title}"
  for role in Role.all {
    person = home.cast.get(role)
    text.add(", {person.given} {person.surname.original()} {person.sex.name} {person.born}")
    text.add(" {person.trade.name} {home.spelling(role, atlas.present_year)}")
  }

  for stop in home.stops {
    text.add(", {stop.stage.name} {stop.page.title()} {stop.day} {stop.blot?.name else "clean"}")
    if stop.other_year is some(year) { text.add(" or {year}") }
  }

  text
}

// The households' order counts, since a save names a record by its household's position.
fn checksum(puzzle: Case) -> Text {
  lines = puzzle.people.households.map(all_about) + puzzle.letters.map(it => "{it.household}")
  crc.crc32(0, lines.join("\n")).hex(8)
}

fn catalog_line(number: CaseNumber) -> Text {
  puzzle = deal.deal(number)
  family = puzzle.family()
  owner = puzzle.people.line(inquiry.suitcase.head()) else panic("the suitcase has no tag")
  heir = "{family.cast.child.given} {family.spelling(:child, atlas.present_year)}"
  "{number} | {owner.name()} | {family.stops[0].page.title()} | {heir} | {checksum(puzzle)}"
}

test "every number deals the case that it always has, down to the last stranger" {
  set_time_limit(10m)
  number = each(1..=260)
  expect catalog_line(number) == catalog.lines()[number - 1]
}

test "the catalog has every suitcase, and no two have the same owner, landing and heir" {
  families = Set.of(catalog.lines().map(line => line.split('|').list()[1..4].join("|")))
  expect catalog.lines().size == deal.case_count and families.size == deal.case_count
}

// The catalog has who was where, and this has what's written about them.
fn all_written(puzzle: Case) -> Text {
  family = puzzle.family()
  var lines = labels.labels_of(family).map(label => label.text())
  lines += story.chapters(family).map(it => "{it.event} {it.spelling} {it.respelled_by else ""}")
  for home in puzzle.people.households { lines += home.stops.map(stop => leads.remark(home, stop)) }
  lines.join("\n")
}

test "the first 200 keep their labels, their stories and every remark" {
  set_time_limit(10m)
  var sum: u32 = 0
  for number in 1..=200 { sum = crc.crc32(sum, all_written(deal.deal(number))) }
  expect sum.hex(8) == "9fdf522f"
}

import ./deal
import ./household { Role }
import ./inquiry
import ./names { Surname }
import ./records { Paper }

test "the explanation finds a difference just when the judge does" {
  puzzle = deal.deal(each(1, 2, 201, 202))
  entries = puzzle.family().stops.flat_map(stop => puzzle.people.entries_on(stop.page))
  lines = ([inquiry.suitcase] + entries + puzzle.letters)
    .flat_map(record => record.mentions())
    .filter_map(mention => puzzle.people.line(mention))
  for a in lines {
    for b in lines[1..] {
      expect compare(a, b).any(it => it.weight == :differs) == evidence.contradict(a, b)
    }
  }
}

test "in every case, any two lines about one person get a tick for the name, either way round" {
  set_time_limit(10m)
  for home in deal.deal(each(1..=260)).people.households {
    papers = [Paper.suitcase, Paper.letter] + home.stops.map(stop => Paper.entry(stop.stage))
    for role in Role.all {
      lines = papers.filter_map(paper => records.read_line(home, paper, role))
      for a in lines {
        for b in lines.filter(it => not it.is_torn) { expect compare(a, b)[0].weight == :agrees }
      }
    }
  }
}

fn line_of(spelling: Str, year: Int) -> Line {
  Line {
    given: "Hanna",
    surname: Surname { stem: :jell },
    spelling,
    is_torn: false,
    year,
    age: none,
    trade: none,
    blot: none,
    companions: [],
  }
}

fn reason(in_chain: Str, year: Int, other: Str, other_year: Int) -> Finding {
  compare(line_of(in_chain, year), line_of(other, other_year))[0]
}

fn tick(first: Str, second: Str) -> Finding {
  finding(:agrees, "{first} and {second} are one name, by the clerks' habits.")
}

fn dash(first: Str, second: Str) -> Finding {
  text = "These come from one surname, but no run of clerks turns {first} into {second}."
  finding(:says_nothing, text)
}

test "a change that the clerks make is ticked only forward in time, or within a year" {
  (before, after) = each(("Jellschauk", "Yellschauk"), ("Jellschauk", "Yelshouc"))
  expect reason(before, 1890, after, 1891) == tick(before, after)
  expect reason(after, 1891, before, 1890) == tick(after, before)
  expect reason(before, 1890, after, 1890) == tick(before, after)
  expect reason(after, 1890, before, 1890) == tick(after, before)
  expect reason(after, 1890, before, 1891) == dash(after, before)
  expect reason(before, 1891, after, 1890) == dash(after, before)
}

test "where neither spelling leads to the other, the earlier is named first, or else the chain's" {
  expect reason("Yelshauk", 1890, "Jelshouc", 1891) == dash("Yelshauk", "Jelshouc")
  expect reason("Yelshauk", 1891, "Jelshouc", 1890) == dash("Jelshouc", "Yelshauk")
  expect reason("Yelshauk", 1890, "Jelshouc", 1890) == dash("Yelshauk", "Jelshouc")
  expect reason("Jelshouc", 1890, "Yelshauk", 1890) == dash("Jelshouc", "Yelshauk")
}

// Both clerks who write sh for sch have another habit, which this name would show.
test "a clerk can't use one habit and leave out the other" {
  expect reason("Schiefkall", 1890, "Shiefkall", 1891) == dash("Schiefkall", "Shiefkall")
  expect reason("Schiefkall", 1890, "Shiefcall", 1891) == tick("Schiefkall", "Shiefcall")
}

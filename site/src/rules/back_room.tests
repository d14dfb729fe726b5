// What makes Nos. 201 to 260 harder, tried in all sixty.
import ./atlas { Book, Page }
import ./case { Case }
import ./clerks
import ./deal
import ./evidence { Link }
import ./household { Household, Life, Role, Stop }
import ./leads
import ./population { Record }
import ./records { Line }

fn lines_at(puzzle: Case, place: Int) -> List<Line> {
  puzzle.true_chain[place].to.record.mentions().filter_map(mention => puzzle.people.line(mention))
}

fn line_of(puzzle: Case, place: Int, role: Role) -> Line? {
  lines_at(puzzle, place).first_where(line => line.given == puzzle.family().cast.get(role).given)
}

fn books(number: deal.CaseNumber) -> List<Book> {
  deal.deal(number).family().stops.map(stop => stop.page.town.book)
}

fn is_vague(home: Household, stop: Stop) -> Bool { leads.remark(home, stop).contains(" or ") }

test "Nos. 201, 202 and 203 have the late wedding, the sibling's line and the front room's life" {
  expect books(201)
    == [:passengers, :boarders, :passengers, :marriages, :boarders, :passengers, :marriages]
  expect books(202)
    == [:passengers, :marriages, :boarders, :passengers, :boarders, :passengers, :marriages]
  expect books(203) == books(1)
}

test "No. 202's owner is in three records, and its heir starts from the sibling's spelling" {
  puzzle = deal.deal(202)
  for place in 0..7 {
    expect (line_of(puzzle, place, :elder) is not none) == (place < 3)
  }

  clerk = clerks.clerk_of(puzzle.family().stops[4].page.town)
  expect line_of(puzzle, 4, :child)?.spelling.lower_ascii()
    == clerk.write((try line_of(puzzle, 3, :sibling)).spelling.lower_ascii())
}

test "each life comes up twenty times, and never for long in a row" {
  set_time_limit(10m)
  lived = List.filled_by(60, i => deal.deal(201 + i).family().life)
  for life in Life.all { expect lived.count(it => it == life) == 20 }
  for i in 0..=55 { expect Set.of(lived[i..i + 5]).size > 1 }
}

test "two remarks are vague in each family, which two varies, and either year may be true" {
  set_time_limit(10m)
  var earlier_is_true = 0, pairs = Set<List<Int>>()
  for number in 201..=260 {
    family = deal.deal(number).family()
    places = family.stops.filter(stop => is_vague(family, stop)).map(stop => stop.stage.place)
    expect places.size == 2
    pairs.add(places)
    for place in places {
      next = family.stops[place + 1]
      if next.other_year == next.page.year + 1 { earlier_is_true += 1 }
    }
  }

  expect 48 <= earlier_is_true <= 72
  expect pairs.size >= 12 and Set.of(pairs.keys().flat_map(it => it)).size == 6
}

test "the other year's page has a namesake whom the earlier records rule out, and nothing to pin" {
  set_time_limit(10m)
  puzzle = deal.deal(each(201..=260))
  for place, stop in puzzle.family().stops {
    page = stop.other_page() else continue
    var game = case.follow(puzzle.people, puzzle.true_chain[..place])
    expect game.request(page)
    head = lines_at(puzzle, place)[0]
    known =
      game.mentions().filter_map(it => puzzle.people.line(it)).filter(it => it.given == head.given)
    mentions = puzzle.people.entries_on(page).flat_map(record => record.mentions())
    namesakes = mentions
      .filter_map(mention => puzzle.people.line(mention))
      .filter(line => line.given == head.given and line.surname == head.surname)
    expect not namesakes.is_empty()
    expect namesakes.all(line => known.any(earlier => evidence.contradict(earlier, line)))
    for from in game.mentions() {
      for to in mentions { expect game.pin(Link { from, to }) is not some(:accepted) }
    }
  }
}

test "strangers are seen to live all three lives, and get vague remarks about as often" {
  set_time_limit(10m)
  strangers = deal.deal(each(201..=260)).people.households[1..]
  for life in Life.all {
    expect 4 * strangers.count(home => home.life == life) > strangers.size
  }

  for stage in [household.Stage.wedding, :late_wedding, :siblings_wedding] {
    expect strangers.any(home => home.stop_at(stage) is not none)
  }

  leading = strangers.sum(home => home.stops.size - 1)
  vague = strangers.sum(home => home.stops.count(stop => is_vague(home, stop)))
  expect leading <= 4 * vague and 2 * vague <= leading
}

test "the letters agree or split two and two on each detail, and only the heir's can be pinned" {
  set_time_limit(10m)
  puzzle = deal.deal(each(201..=260))
  details = puzzle.letters.filter_map(letter => puzzle.people.line(letter.head())).map(line => {
    [line.surname.original(), "{line.age else 0}", "{line.trade?.name else ""}", line.companions[0]]
  })

  expect details.size == 4 and Set.of(details).size == 4
  for column in 0..4 {
    values = details.map(it => it[column]).sorted()
    expect values[0] == values[1] and values[2] == values[3]
  }

  traced = case.follow(puzzle.people, puzzle.true_chain[..7])
  for letter in puzzle.letters {
    var game = copy traced
    for from in traced.mentions() { _ = game.pin(Link { from, to: letter.head() }) }
    expect game.is_solved() == (letter.household == 0)
  }
}

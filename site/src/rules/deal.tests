import ./clerks
import ./inquiry
import ./records { read_line }

test "a number always gives the same case, and the next gives another" {
  expect deal(7).people == deal(7).people and deal(7).family() != deal(8).family()
}

test "each of the family's pages has two namesakes, and four people claim the suitcase" {
  dealt = deal(each(1, 2, 3, 200, 201, 202, 203, 260))
  family = dealt.family()
  for stop in family.stops {
    head = family.cast.get(stop.stage.head())
    lines = dealt.people.entries_on(stop.page).filter_map(entry => dealt.people.line(entry.head()))
    expect lines.count(line => line.given == head.given and line.surname.stem == head.surname.stem)
      == 3
  }

  expect dealt.letters.size == 4
}

test "in every case, each spelling is what that page's clerk makes of the one before" {
  set_time_limit(10m)
  for home in deal(each(1..=260)).people.households {
    var papers = Map.of(household.Role.all, role => (role, home.cast.get(role).surname.original()))
    for stop in home.stops {
      if stop.stage == :second_lodging { papers[:child] = papers.get(:elder) else "" }
      if stop.stage == :siblings_second_lodging { papers[:child] = papers.get(:sibling) else "" }
      for role in household.party_at(stop.stage) {
        written = clerks.clerk_of(stop.page.town).write(papers.get(role) else "")
        expect home.spelling(role, stop.page.year).lower_ascii() == written
        expect read_line(home, :entry(stop.stage), role)?.spelling.lower_ascii() == written
        papers[role] = written
      }
    }

    // A letter is signed as the last clerk left the name.
    if home.stops.last()?.stage == some(:childs_wedding) {
      expect read_line(home, :letter, :child)?.spelling.lower_ascii()
        == (papers.get(:child) else "")
    }
  }
}

test "in every case, the tag has the start of the original surname, and about half of it" {
  set_time_limit(10m)
  dealt = deal(each(1..=260))
  half = (try dealt.people.line(inquiry.suitcase.head())).spelling.lower_ascii()
  whole = dealt.family().cast.elder.surname.original()
  expect whole.starts_with(half) and 4 <= half.size <= whole.size - 4
}

test "in every case, all the claimants have one given name" {
  set_time_limit(10m)
  dealt = deal(each(1..=260))
  names = dealt.letters.filter_map(letter => dealt.people.line(letter.head())?.given)
  expect names.size == 4 and Set.of(names).size == 1
}

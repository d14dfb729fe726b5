test "a number always gives the same case, and the next gives another" {
  expect deal(7).people == deal(7).people and deal(7).family() != deal(8).family()
}

test "each of the family's pages has two namesakes, and four people claim the suitcase" {
  dealt = deal(each(1, 2, 3, 200))
  family = dealt.family()
  for stop in family.stops {
    head = family.cast.get(stop.stage.head())
    lines = dealt.people.entries_on(stop.page).filter_map(entry => dealt.people.line(entry.head()))
    expect lines.count(line => line.given == head.given and line.surname.stem == head.surname.stem)
      == 3
  }

  expect dealt.letters.size == 4
}

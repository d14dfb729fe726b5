import ./samples { household_of, sample_cast, sample_family, sample_stops }

fn facts_in(home: Household, paper: Paper, role: Role) -> List<Fact> {
  (read_line(home, paper, role) else panic("there's no such line")).facts()
}

test "the suitcase gives only half of the surname" {
  expect read_line(sample_family(), :suitcase, :elder)?.name() == "Anton Weiss…"
  expect facts_in(sample_family(), :suitcase, :elder)
    == [:given("Anton"), :stem(:weiss), :born(1862), :trade(:cooper), :companion("Ilse")]
}

test "a small child has an age and companions, but no trade" {
  line = read_line(sample_family(), :entry(:second_lodging), :child) else panic("no line")
  expect line.name() == "Vera Veyscouph" and line.age == 1 and line.trade is none
  expect line.companions == ["Anton", "Rosa"]
}

test "a blot hides one detail of the party's head, and nobody else's" {
  var stops = sample_stops()
  stops[1].blot = :age
  home = household_of(sample_cast(), stops)
  expect not facts_in(home, :entry(:first_lodging), :elder).has(:born(1862))
  expect facts_in(home, :entry(:first_lodging), :elder).has(:trade(:cooper))
  expect facts_in(home, :entry(:first_lodging), :sibling).has(:born(1865))
}

test "there's no line for someone who wasn't there, or a stage that never came" {
  expect read_line(sample_family(), :entry(:third_crossing), :elder) is none
  expect read_line(household_of(sample_cast(), sample_stops()[..3]), :letter, :child) is none
}

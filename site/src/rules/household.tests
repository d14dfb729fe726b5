import ./samples { late_family, sample_cast, sample_family, sample_stops, siblings_family }

test "a surname drifts from clerk to clerk" {
  family = sample_family()
  spellings = [1883, 1884, 1885, 1888, 1890, 1893].map(year => family.spelling(:elder, year))
  expect spellings
    == ["Weisskauff", "Veiskauff", "Veyskauff", "Veyscauff", "Veyscouff", "Veyscouph"]
}

test "a child inherits the drifted surname, and a sibling who stays behind keeps theirs" {
  expect sample_family().spelling(:child, 1893) == "Veyscouph"
  expect sample_family().spelling(:sibling, 1893) == "Veyscauff"
}

test "in the sibling's line, the child inherits the sibling's spelling and not the owner's" {
  family = siblings_family()
  expect family.spelling(:elder, 1893) == "Veyscauff"
  expect family.spelling(:sibling, 1890) == "Veyscouff"
  expect family.spelling(:child, 1893) == "Veyscouph"
}

test "a spouse's surname is touched only by the clerks who met them" {
  expect sample_family().spelling(:spouse, 1885) == "Kietzmann"
  expect sample_family().spelling(:spouse, 1893) == "Cietsmann"
}

test "company is whoever shares an entry" {
  family = sample_family()
  expect family.keeps_company(:elder, "Ilse") and family.keeps_company(:elder, "Vera")
  expect not family.keeps_company(:elder, "Hugo") and not family.keeps_company(:elder, "Anton")
}

type Flaw =
  | two_towns_at_once
  | no_landing
  | wrong_book
  | unborn
  | child_bride
  | skipped_stage
  | foundling
  | vague_first_entry
  | own_year_as_other
  | years_not_running

test "an impossible life is refused" {
  for flaw in Flaw.all {
    var cast = sample_cast(), stops = sample_stops()
    match flaw {
      :two_towns_at_once => stops[1].page.year = 1884
      :no_landing => stops[6].page.town = :orlavets
      :wrong_book => stops[1].page.town = :kirkallow
      :unborn => cast.child.born = 1894
      :child_bride => cast.spouse.born = 1871
      :skipped_stage => _ = stops.remove(1)
      :foundling => cast.child.surname = cast.spouse.surname
      :vague_first_entry => stops[0].other_year = 1883
      :own_year_as_other => stops[1].other_year = 1884
      :years_not_running => stops[5].other_year = 1903
    }

    expect Household.checked(:estravia, :early_wedding, cast, stops) is none
  }
}

test "a household can't have another life's stages" {
  (home, life) = (each(sample_family(), late_family(), siblings_family()), each(Life.all))
  expect (Household.checked(:estravia, life, home.cast, home.stops) is none) == (life != home.life)
}

test "in the other two lives too, nobody marries under age" {
  (home, role) = each((late_family(), Role.elder), (siblings_family(), Role.sibling))
  wedding = try home.stops.first_where(stop => stop.stage.book == :marriages)
  var cast = home.cast
  for (age, is_allowed) in [(17, false), (18, true)] {
    cast.get(role).born = wedding.page.year - age
    expect (Household.checked(:estravia, home.life, cast, [wedding]) is not none) == is_allowed
  }
}

import ./samples { sample_cast, sample_family, sample_stops }

test "a surname drifts from clerk to clerk" {
  family = sample_family()
  spellings = [1883, 1884, 1885, 1888, 1890, 1893].map(year => family.spelling(:elder, year))
  expect spellings
    == ["Weisskauff", "Veiskauff", "Veyskauff", "Veyscauff", "Veyscouff", "Veyscouph"]
}

test "a child inherits the drifted surname, and a sibling who stays behind keeps theirs" {
  expect sample_family().spelling(:child, 1893) == "Veyscouph"
  expect sample_family().spelling(:sibling, 1893) == "Veyscauff"
}

test "a spouse's surname is touched only by the clerks who met them" {
  expect sample_family().spelling(:spouse, 1885) == "Kietzmann"
  expect sample_family().spelling(:spouse, 1893) == "Cietsmann"
}

test "company is whoever shares an entry" {
  family = sample_family()
  expect family.keeps_company(:elder, "Ilse") and family.keeps_company(:elder, "Vera")
  expect not family.keeps_company(:elder, "Hugo") and not family.keeps_company(:elder, "Anton")
}

type Flaw =
  | two_towns_at_once
  | no_landing
  | wrong_book
  | unborn
  | child_bride
  | skipped_stage
  | foundling

test "an impossible life is refused" {
  for flaw in Flaw.all {
    var cast = sample_cast(), stops = sample_stops()
    match flaw {
      :two_towns_at_once => stops[1].page.year = 1884
      :no_landing => stops[6].page.town = :orlavets
      :wrong_book => stops[1].page.town = :kirkallow
      :unborn => cast.child.born = 1894
      :child_bride => cast.spouse.born = 1871
      :skipped_stage => _ = stops.remove(1)
      :foundling => cast.child.surname = cast.spouse.surname
    }

    expect Household.checked(:estravia, cast, stops) is none
  }
}

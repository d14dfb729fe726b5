// A family that's small enough to work out by hand, for the rules' tests.
import ./atlas { Page, Town, Year }
import ./household { Blot, Cast, Household, Life, Person, Stage, Stop }
import ./names { Sex, Stem, Surname, Trade }
import ./population { Record }

pub fn person(given: Str, stem: Stem, sex: Sex, born: Int, trade: Trade) -> Person {
  Person { given, surname: Surname { stem }, sex, born, trade }
}

pub fn sample_cast() -> Cast {
  Cast {
    elder: person("Anton", :weiss, :male, 1862, :cooper),
    sibling: person("Ilse", :weiss, :female, 1865, :glover),
    spouse: person("Rosa", :kietz, :female, 1866, :baker),
    child: person("Vera", :weiss, :female, 1892, :printer),
    in_law: person("Hugo", :thiel, :male, 1890, :miller),
  }
}

pub fn stop(stage: Stage, town: Town, year: Year) -> Stop {
  Stop { stage, page: Page { town, year } }
}

pub fn sample_stops() -> List<Stop> {
  [
    stop(:first_crossing, :skarhaven, 1884),
    stop(:first_lodging, :dunmarrow, 1885),
    stop(:wedding, :kirkallow, 1888),
    stop(:second_crossing, :belancre, 1890),
    stop(:second_lodging, :fontaube, 1893),
    stop(:third_crossing, :gullwick, 1901),
    stop(:childs_wedding, :abbotsmere, 1914),
  ]
}

pub fn household_of(cast: Cast, stops: [Stop], life: Life = :early_wedding) -> Household {
  Household.checked(:estravia, life, cast, stops) else panic("the sample isn't consistent")
}

pub fn sample_family() -> Household { household_of(sample_cast(), sample_stops()) }

// Anton and Ilse sail on together, and he marries in the second country.
pub fn late_family() -> Household {
  stops = [
    stop(:first_crossing, :skarhaven, 1884),
    stop(:first_lodging, :dunmarrow, 1885),
    stop(:late_second_crossing, :belancre, 1888),
    stop(:late_wedding, :montaubry, 1890),
    stop(:second_lodging, :fontaube, 1893),
    stop(:late_third_crossing, :gullwick, 1901),
    stop(:childs_wedding, :abbotsmere, 1914),
  ]
  household_of(sample_cast(), stops, life: :late_wedding)
}

// Ilse marries Otto, and Anton dies in the first country.
pub fn siblings_family() -> Household {
  stops = [
    stop(:first_crossing, :skarhaven, 1884),
    stop(:siblings_wedding, :kirkallow, 1886),
    stop(:siblings_first_lodging, :dunmarrow, 1888),
    stop(:siblings_second_crossing, :belancre, 1890),
    stop(:siblings_second_lodging, :fontaube, 1893),
    stop(:siblings_third_crossing, :gullwick, 1901),
    stop(:childs_wedding, :abbotsmere, 1914),
  ]
  cast = Cast { ..sample_cast(), spouse: person("Otto", :kietz, :male, 1866, :baker) }
  household_of(cast, stops, life: :siblings_line)
}

pub fn blotted(home: Household, stage: Stage, blot: Blot) -> Household {
  var stops = home.stops
  stops[stage.place].blot = blot
  household_of(home.cast, stops, life: home.life)
}

pub fn entry(stage: Stage, household: Int = 0) -> Record {
  Record { household, paper: :entry(stage) }
}

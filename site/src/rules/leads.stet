// The remark beside an entry, which says in a roundabout way when its people next turn up.
import ./atlas { Page }
import ./household { Household, Stage, Stop }

// The almanac's memorable years.
pub table Landmark | year: Int | title: Str {
  frost            | 1883      | "the Great Frost"
  comet            | 1887      | "the Comet"
  herring          | 1891      | "the Herring Glut"
  eclipse          | 1895      | "the Eclipse"
  flood            | 1899      | "the Spring Flood"
  balloon          | 1903      | "the Balloon Race"
  strike           | 1907      | "the Dock Strike"
  whale            | 1911      | "the White Whale"
  drought          | 1915      | "the Long Drought"
  fair             | 1919      | "the Five Flags Fair"
  wireless         | 1923      | "the First Wireless"
}

pub type When =
  | years_later(Int)
  | at_age(Int)  // The age of whoever heads the next entry.
  | near(landmark: Landmark, years_after: Int)

// A vague lead gives the year after as well. `when` is always the earlier of the two, so that the
// wording can't tell which is true.
pub data Lead { stage: Stage, when: When, is_vague: Bool }

// The year that a careful reader would work out.
pub spec fn meant_year(lead: Lead, home: Household, stop: Stop) -> Int {
  match lead.when {
    :years_later(years) => stop.page.year + years
    :at_age(age) => home.cast.get(lead.stage.head()).born + age
    :near(landmark, years_after) => landmark.year + years_after
  }
}

pub fn lead_from(home: Household, stop: Stop) -> Lead? {
  claim match (result, home.stop_after(stop)) {
    (some(lead), some(next)) => {
      year = meant_year(lead, home, stop)
      lead.stage == next.stage and match next.other_year {
        none => not lead.is_vague and year == next.page.year
        some(other) => lead.is_vague
          and ((year, year + 1) == (next.page.year, other)
            or (year, year + 1) == (other, next.page.year))
      }
    }
    (none, none) => true
    else => false
  }

  // No remark sends a player back in time, or to a year that the books don't have.
  claim if home.stops.has(stop) and result is some(lead) {
    year = meant_year(lead, home, stop)
    stop.page.year < year and year + (if lead.is_vague { 1 } else { 0 }) <= atlas.last_year
  }

  // Nor does one give a year whose page would then count as wasted.
  claim if (result, home.stop_after(stop)) is (some(lead), some(next)) {
    year = meant_year(lead, home, stop)
    every page: Page {
      is_given = page.year == year or (lead.is_vague and page.year == year + 1)
      if is_given and page.town == next.page.town { home.may_be_on(page) }
    }
  }

  next = try home.stop_after(stop)
  year = min(next.page.year, next.other_year else next.page.year)
  is_vague = next.other_year is not none

  // Two years are counted from a landmark that's neither of them.
  nearest = Landmark.all
      .filter(landmark => not (is_vague and year <= landmark.year <= year + 1))
      .min_by(landmark => (year - landmark.year).abs())
    else panic("no almanac")

  // A first remark is a plain one. After that the date picks the wording, as good as at random.
  wording = if stop.stage == :first_crossing { 0 } else { stop.day % 5 }
  when: When = match wording {
    0 => :years_later(year - stop.page.year)
    1 | 2 => :at_age(year - home.cast.get(next.stage.head()).born)
    else => :near(nearest, year - nearest.year)
  }

  Lead { stage: next.stage, when, is_vague }
}

pub fn remark(home: Household, stop: Stop) -> Text {
  lead = lead_from(home, stop) else return "Settled in this country."
  head = home.cast.get(lead.stage.head()).given
  when = lead.when.text(head, is_vague: lead.is_vague)
  match lead.stage {
    :first_lodging | :second_lodging | :siblings_first_lodging | :siblings_second_lodging =>
      "Went {if stop.stage.book == :passengers { "inland" } else { "on" }} to lodge {when}."
    :wedding | :late_wedding | :siblings_wedding => "Left for {head}'s wedding {when}."
    :first_crossing | :second_crossing => "The couple sailed abroad {when}."
    :late_second_crossing => "The two sailed abroad {when}."
    :late_third_crossing | :siblings_third_crossing => "The family sailed abroad {when}."
    :third_crossing | :siblings_second_crossing =>
      "{home.cast.elder.given} died here. The others sailed abroad {when}."
    :childs_wedding => "Papers sent on for the child's wedding {when}."
  }
}

fn When.text(self, head: Str, is_vague: Bool = false) -> Text {
  match self {
    :years_later(years) => "{span(years, is_vague)} later"
    :at_age(age) => "when {head} was {age}{if is_vague { " or {age + 1}" } else { "" }}"
    :near(landmark, 0) => "in the year of {landmark.title}"
    :near(landmark, years) if years > 0 => "{span(years, is_vague)} after {landmark.title}"
    :near(landmark, years) =>
      "{span(if is_vague { -years - 1 } else { -years }, is_vague)} before {landmark.title}"
  }
}

fn span(fewest: Int, is_vague: Bool) -> Text {
  if is_vague { "{fewest} or {fewest + 1} years" } else { fewest.with_noun("year", "years") }
}

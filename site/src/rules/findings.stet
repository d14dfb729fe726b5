// The reasons that are shown beside a verdict, one for each detail. verdicts.stet has the verdict.
import ./copies
import ./evidence
import ./records { Line }

pub type Weight = agrees | differs | says_nothing

pub data Finding { weight: Weight, text: Text }

// Whether the clerks could have made the second line's spelling from the first's, in the time
// between.
spec fn could_lead_to(earlier: Line, later: Line) -> Bool {
  earlier.year <= later.year
    and copies.some_run_turns(earlier.spelling.lower_ascii(), later.spelling.lower_ascii())
}

// `a` is the chain's line.
pub fn compare(a: Line, b: Line) -> List<Finding> {
  [by_name(a, b), by_age(a, b), by_trade(a, b), by_company(a, b)]
}

fn finding(weight: Weight, text: Str) -> Finding { Finding { weight, text } }

fn by_name(a: Line, b: Line) -> Finding {
  // Two whole names get a tick exactly when they're one name, and the clerks could have made the
  // later spelling from the earlier. If they couldn't, that's still no contradiction.
  spec is_one_name = a.given == b.given and a.surname == b.surname
  claim if not a.is_torn {
    (result.weight == :agrees) == (is_one_name and (could_lead_to(a, b) or could_lead_to(b, a)))
      and (result.weight == :differs) == not is_one_name
  }

  if a.given != b.given { return finding(:differs, "{a.given} isn't {b.given}.") }
  if a.is_torn { by_half_surname(a, b) } else { by_whole_surname(a, b) }
}

fn by_half_surname(tag: Line, other: Line) -> Finding {
  if tag.surname.stem == other.surname.stem {
    return finding(:agrees, "{other.spelling} fits the half surname {tag.spelling}…")
  }

  finding(:differs, "{other.spelling} never began with {tag.spelling}…")
}

fn by_whole_surname(a: Line, b: Line) -> Finding {
  if a.surname != b.surname {
    return finding(:differs, "No clerk's habit turns {a.spelling} into {b.spelling}.")
  }

  if a.spelling == b.spelling { return finding(:agrees, "Both are called {a.name()}.") }
  by_respelling(a, b)
}

// No clerk changes a spelling back, so two spellings of one surname must come in the right order.
fn by_respelling(a: Line, b: Line) -> Finding {
  if can_be_copied_as(a, b) or can_be_copied_as(b, a) {
    return finding(:agrees, "{a.spelling} and {b.spelling} are one name, by the clerks' habits.")
  }

  (earlier, later) = if b.year < a.year {
    (b.spelling, a.spelling)
  } else {
    (a.spelling, b.spelling)
  }

  finding(
    :says_nothing,
    "These come from one surname, but no run of clerks turns {earlier} into {later}.",
  )
}

// This searches, and `by_name`'s claim holds it to `could_lead_to`.
fn can_be_copied_as(earlier: Line, later: Line) -> Bool {
  earlier.year <= later.year
    and copies.all_copies(earlier.spelling.lower_ascii()).has(later.spelling.lower_ascii())
}

fn by_age(a: Line, b: Line) -> Finding {
  (some(age), some(other_age)) =
    (a.age, b.age) else return finding(:says_nothing, "An age is blotted out.")
  (born, other_born) = (a.year - age, b.year - other_age)
  if born == other_born { return finding(:agrees, "Both were born in {born}.") }
  finding(:differs, "One was born in {born}, and the other in {other_born}.")
}

fn by_trade(a: Line, b: Line) -> Finding {
  (some(trade), some(other)) =
    (a.trade, b.trade) else return finding(:says_nothing, "There aren't two trades to compare.")
  if trade == other { return finding(:agrees, "Both are {trade.name}s.") }
  finding(:differs, "One is a {trade.name}, and the other a {other.name}.")
}

fn by_company(a: Line, b: Line) -> Finding {
  common = a.companions.filter(given => b.companions.has(given))
  if common.is_empty() {
    return finding(:says_nothing, "They have no companion in common.")
  }

  finding(:agrees, "Both are with {common.join(" and ")}.")
}

// The details besides the name that two lines share, in a word or two each.
pub fn grounds(a: Line, b: Line) -> List<Text> {
  evidence.shared_facts(a, b).filter_map(fact => match fact {
    :born(year) => some("born {year}")
    :trade(trade) => some("{trade.name}")
    :companion(given) => some("with {given}")
    else => none
  })
}

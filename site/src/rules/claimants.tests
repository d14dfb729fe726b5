import ./deal
import ./names { Trade }
import ./records { read_line }
import ./samples { late_family, sample_family, siblings_family }

fn letter_of(home: Household) -> Line { read_line(home, :letter, :child) else panic("no letter") }

fn letters_from(claimants: [(Trade, Int)]) -> List<Line> {
  claimants.map(((trade, age)) => Line { ..letter_of(sample_family()), trade, age })
}

const two_and_two: List<(Trade, Int)> = [(:baker, 39), (:joiner, 39), (:baker, 41), (:joiner, 41)]

test "a baker and a joiner of 39, and a baker and a joiner of 41, would do" {
  var letters = letters_from(two_and_two)
  expect none_stands_out(letters)
  letters[0].spelling = "Weisskauff"
  expect none_stands_out(letters)
}

test "No. 1's letters wouldn't do, since three claimants are 39 and one is 41" {
  puzzle = deal.deal(1)
  letters = puzzle.letters.filter_map(letter => puzzle.people.line(letter.head()))
  expect letters.filter_map(letter => letter.age) == [39, 39, 41, 39]
    and not none_stands_out(letters)
}

type Flaw = given | surname | spouse | age | trade | three_ages | doubles | three_letters

test "letters don't do if any one stands out, or if two agree on everything" {
  var letters = letters_from(two_and_two)
  match each(Flaw.all) {
    :given => letters[3].given = "Una"
    :surname => letters[3].surname = letters[3].surname.twin()
    :spouse => letters[3].companions = ["Otto"]
    :age => letters[3].age = 39
    :trade => letters[3].trade = :baker
    :three_ages => letters[3].age = 42
    :doubles => (letters[1].age, letters[2].age) = (41, 39)
    :three_letters => letters.truncate(3)
  }

  expect not none_stands_out(letters)
}

test "with rivals that are split in pairs, no letter stands out, in any life" (seed: u32) {
  var rng = random.new(seed)
  for family in [sample_family(), late_family(), siblings_family()] {
    rivals =
      rivals_split_in_pairs(edit rng, family) else panic("a bride of 22 leaves room for rivals")
    expect none_stands_out(([family] + rivals).map(letter_of))
  }
}

import ./names { Stem, Surname }

test "a clerk applies both habits, wherever their letters come" {
  expect clerk_of(:skarhaven).write("weisswitz") == "veisvitz"
  expect clerk_of(:skarhaven).write("kietzmann") == "kietzmann"
}

test "changes add up from one clerk to the next" {
  expect copied_through("weisskauff", []) == "weisskauff"
  expect copied_through("weisskauff", [:skarhaven, :dunmarrow]) == "veyskauff"
  expect copied_through("weisskauff", [:skarhaven, :dunmarrow, :belancre, :fontaube]) == "veyscouph"
}

// All that any number of clerks could make of a word, in any order.
fn all_spellings(word: Str) -> List<Text> {
  var found: List<Text> = [word], done = 0
  while done < found.size {
    for town in Town.all {
      written = clerk_of(town).write(found[done])
      if not found.has(written) { found.push(written) }
    }

    done += 1
  }

  found
}

test "no run of clerks ever spells two different surnames alike" {
  var seen = Set<Text>()
  for stem in Stem.all {
    for is_twin in [false, true] {
      for spelling in all_spellings(Surname { stem, is_twin }.original()) {
        expect not seen.has(spelling)
        seen.add(spelling)
      }
    }
  }
}

test "a half surname, however it's spelled, starts only its own family's names" {
  stem = each(Stem.all)
  halves = all_spellings(stem.name)
  for other in Stem.all {
    for is_twin in [false, true] {
      for spelling in all_spellings(Surname { stem: other, is_twin }.original()) {
        expect halves.any(half => spelling.starts_with(half)) == (other == stem)
      }
    }
  }
}

// Proves that a surname can be told from its spelling, whatever the clerks have done to it. The
// build lists every spelling and checks that list, so it stops at a new name or habit that would
// let two families' names meet. None of this runs on the page.
import ./atlas { Town }
import ./clerks { Habit, after_clerks, after_habits, clerk_of }
import ./names { Stem, Surname, with_capital }

// Whether some run of clerks would write the surname like this.
pub spec fn reads_as(shown: [u8], surname: Surname) -> Bool {
  any towns: List<Town> {
    shown == with_capital(after_clerks(surname.original(), towns))
  }
}

// Whether it begins with the half surname, or with what some run of clerks would make of that.
pub spec fn starts_as(shown: [u8], stem: Stem) -> Bool {
  any towns: List<Town> {
    shown.starts_with(with_capital(after_clerks(stem.name, towns)))
  }
}

// Where a spelling comes from, which is a whole surname or just a stem, and how it spells the stem.
data Reading { stem: Stem, surname: Surname?, start: Text }

type Glossary { readings: Map<Text, Reading> }
  claim every stem: Stem { has_half(@readings, stem) }
  claim every surname: Surname { has_whole(@readings, surname) }
  claim every spelling, reading in @readings { starts_well(spelling, reading) }
  claim every spelling, reading in @readings {
    every habit: Habit { has_copy(@readings, spelling, reading, habit) }
  }
  claim every half, reading in @readings {
    every other, its in @readings {
      if reading.surname is none and other.starts_with(half) { its.stem == reading.stem }
    }
  }

fn has_half(readings: Map<Text, Reading>, stem: Stem) -> Bool {
  readings.get(stem.name) == Reading { stem, surname: none, start: stem.name }
}

fn has_whole(readings: Map<Text, Reading>, surname: Surname) -> Bool {
  readings.get(surname.original())
    == Reading { stem: surname.stem, surname, start: surname.stem.name }
}

fn starts_well(spelling: Str, reading: Reading) -> Bool {
  reading.start.size > 0 and reading.start[0] is 'a'..='z' and spelling.starts_with(reading.start)
}

// The habit leads neither out of the list, nor to a spelling of another name.
fn has_copy(readings: Map<Text, Reading>, spelling: Str, reading: Reading, habit: Habit) -> Bool {
  readings.get(spelling.replace(habit.sees, habit.writes)) == reading.after(habit)
}

fn Reading.after(self, habit: Habit) -> Reading {
  Reading { ..self, start: @start.replace(habit.sees, habit.writes) }
}

fn Glossary.checked(readings: Map<Text, Reading>) -> Glossary {
  for stem in Stem.all {
    plain = Surname { stem }
    if not (has_half(readings, stem)
        and has_whole(readings, plain)
        and has_whole(readings, plain.twin())) {
      panic("a clerk could turn another name into one of the {stem.name} family's")
    }
  }

  for spelling, reading in readings {
    if not starts_well(spelling, reading) { panic("{spelling} doesn't begin with its half") }
    if not Habit.all.all(habit => has_copy(readings, spelling, reading, habit)) {
      panic("a clerk could turn {spelling} into another name")
    }

    if reading.surname is none
        and readings.any((other, its) => its.stem != reading.stem and other.starts_with(spelling)) {
      panic("{spelling} could be read as the start of another family's name")
    }
  }

  Glossary { readings }
}

// This search needs no proof, since its answer is checked.
fn list_readings() -> Map<Text, Reading> {
  var found = Map<Text, Reading>(), waiting = List<(Text, Reading)>()
  for stem in Stem.all {
    half = Reading { stem, surname: none, start: stem.name }
    waiting.push((stem.name, half))
    for surname in [Surname { stem }, Surname { stem }.twin()] {
      waiting.push((surname.original(), Reading { ..half, surname }))
    }
  }

  while waiting.pop() is some((spelling, reading)) {
    if found.has(spelling) { continue }
    found[spelling] = reading
    for habit in Habit.all {
      waiting.push((spelling.replace(habit.sees, habit.writes), reading.after(habit)))
    }
  }

  found
}

const glossary: Glossary = Glossary.checked(list_readings())

spec fn Glossary.lists(self, spelling: [u8], stem: Stem, surname: Surname?, start: [u8]) -> Bool {
  any listed, its in @readings {
    listed.bytes == spelling
      and its.stem == stem
      and its.surname == surname
      and its.start.bytes == start
  }
}

proof fn habits_stay_listed(
  known: Glossary,
  spelling: [u8],
  stem: Stem,
  surname: Surname?,
  start: [u8],
  habits: [Habit],
) {
  require known.lists(spelling, stem, surname, start)
  claim known.lists(after_habits(spelling, habits), stem, surname, after_habits(start, habits))

  if habits.size > 0 {
    habits_stay_listed(known, spelling, stem, surname, start, habits[..habits.size - 1])
  }
}

proof fn copies_stay_listed(
  known: Glossary,
  original: [u8],
  stem: Stem,
  surname: Surname?,
  towns: [Town],
) {
  require known.lists(original, stem, surname, stem.name)
  claim known.lists(after_clerks(original, towns), stem, surname, after_clerks(stem.name, towns))

  if towns.last() is some(town) {
    earlier = towns[..towns.size - 1]
    copies_stay_listed(known, original, stem, surname, earlier)
    habits_stay_listed(
      known,
      after_clerks(original, earlier),
      stem,
      surname,
      after_clerks(stem.name, earlier),
      clerk_of(town).habits,
    )
  }
}

proof fn has_one_reading(
  known: Glossary,
  spelling: [u8],
  stem: Stem,
  surname: Surname?,
  start: [u8],
) {
  require known.lists(spelling, stem, surname, start)
  claim with_capital(spelling).starts_with(with_capital(start))
  claim every other: Surname {
    if reads_as(with_capital(spelling), other) { surname == other }
  }

  claim every other: Stem {
    if starts_as(with_capital(spelling), other) { stem == other }
  }

  prove every other: Surname, towns: List<Town> {
    if with_capital(spelling) == with_capital(after_clerks(other.original(), towns)) {
      surname == other
    }
  } by {
    copies_stay_listed(known, other.original(), other.stem, other, towns)
  }

  prove every other: Stem, towns: List<Town> {
    if with_capital(spelling).starts_with(with_capital(after_clerks(other.name, towns))) {
      stem == other
    }
  } by {
    copies_stay_listed(known, other.name, other, none, towns)
  }
}

// However a surname has been copied, it reads as that surname and no other, and starts as its own
// half and no other.
pub proof fn whole_is_legible(shown: [u8], surname: Surname) {
  require reads_as(shown, surname)
  claim every other: Surname { reads_as(shown, other) == (other == surname) }
  claim every stem: Stem { starts_as(shown, stem) == (stem == surname.stem) }

  prove every towns: List<Town> {
    if shown == with_capital(after_clerks(surname.original(), towns)) {
      starts_as(shown, surname.stem)
        and every other: Surname {
          if reads_as(shown, other) { other == surname }
        }
        and every stem: Stem {
          if starts_as(shown, stem) { stem == surname.stem }
        }
    }
  } by {
    copies_stay_listed(glossary, surname.original(), surname.stem, surname, towns)
    has_one_reading(
      glossary,
      after_clerks(surname.original(), towns),
      surname.stem,
      surname,
      after_clerks(surname.stem.name, towns),
    )
  }
}

// Half a surname can't be taken for a whole one, or for another half.
pub proof fn half_is_legible(stem: Stem) {
  claim every surname: Surname { not reads_as(with_capital(stem.name), surname) }
  claim every other: Stem { starts_as(with_capital(stem.name), other) == (other == stem) }

  has_one_reading(glossary, stem.name, stem, none, stem.name)
}

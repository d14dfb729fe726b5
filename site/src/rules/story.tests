import ./atlas { Page }
import ./deal
import ./leads
import ./population { Population }
import ./routes { accepted_links, every_chain, waste_requests }
import ./samples {
  household_of, late_family, sample_cast, sample_family, sample_stops, siblings_family,
}

test "a single wasted request loses the seal for thrift" {
  wastes_one = each(false, true)
  puzzle = deal.deal(1)
  var game = Inquiry(puzzle.people)
  if wastes_one { _ = game.request(Page { town: :gullwick, year: 1880 }) }
  for stop in puzzle.family().stops { _ = game.request(stop.page) }
  for link in puzzle.true_chain { _ = game.pin(link) }
  expect game.is_solved() and Seal.thrift.is_earned(game) != wastes_one
}

test "every way of winning every case earns all three seals, unless a page was the wrong one" {
  set_time_limit(10m)
  puzzle = deal.deal(each(1..=260))
  last_link = try puzzle.true_chain.last()
  for start in every_chain(puzzle, accepted_links(puzzle)) {
    if start.is_solved() { expect Seal.all.all(seal => seal.is_earned(start)) }
    if start.latest() != last_link.from.record { continue }

    // A record that's skipped may still have been read, for its remark.
    var reader = copy start, waster = copy start
    for stop in puzzle.family().stops { _ = reader.request(stop.page) }
    waste_requests(edit waster, leaving: start.requests_left() - 1)
    expect reader.pin(last_link) == some(:accepted) and waster.pin(last_link) == some(:accepted)
    expect Seal.all.all(seal => seal.is_earned(reader))
    expect Seal.all.filter(seal => seal.is_earned(waster)) == [:care, :wit]
  }
}

test "every case's story agrees with its records, and ends in the heir's signature" {
  set_time_limit(10m)
  puzzle = deal.deal(each(1..=260))
  told = chapters(puzzle.family())
  expect told.size == 7
  var spelling = names.capitalized(puzzle.family().cast.elder.surname.original())
  for i, chapter in told {
    record = puzzle.true_chain[i].to.record
    line = try puzzle.people.line(record.head())
    town = (try puzzle.people.stop(record)).page.town
    expect chapter.year == line.year and chapter.spelling == line.spelling
    expect chapter.event.contains(town.title) or chapter.event.contains(town.house)
    if line.spelling == spelling {
      expect chapter.respelled_by is none
    } else {
      expect chapter.respelled_by == clerks.clerk_of(town).name
    }

    spelling = line.spelling
  }

  expect puzzle.people.line(inquiry.heirs_letter.head())?.spelling == spelling
}

test "the story follows the family's own life" {
  expect chapters(late_family()).map(chapter => chapter.event) == [
    "Anton and Ilse leave Estravia for Skarhaven.",
    "They take rooms at The Grey Heron.",
    "They sail on together to Belancre.",
    "Anton marries Rosa in Montaubry.",
    "They bring little Vera to Fontaube.",
    "The three sail to Gullwick. Ilse stays.",
    "Vera marries Hugo in Abbotsmere.",
  ]
  expect chapters(siblings_family()).map(chapter => chapter.event) == [
    "Anton and Ilse leave Estravia for Skarhaven.",
    "Ilse marries Otto in Kirkallow, with Anton as witness.",
    "All three take rooms at The Grey Heron.",
    "After Anton's death, the couple sail to Belancre.",
    "They bring little Vera to Fontaube.",
    "The three sail to Gullwick.",
    "Vera marries Hugo in Abbotsmere.",
  ]
}

test "neither year of a vague remark is wasted, but any other year or town is" {
  var stops = sample_stops()
  stops[2].other_year = 1889
  people = Population([household_of(sample_cast(), stops)])
  for town in atlas.Town.all {
    for year in 1886..=1889 {
      var game = Inquiry(people)
      _ = game.request(Page { town, year })
      expect Seal.thrift.is_earned(game) == (town == :kirkallow and year >= 1888)
    }
  }
}

test "the heir's thanks are true to each life" {
  (family, finds) = each(
    (
      sample_family(),
      "father's drawknife, and every letter that Ilse sent us, and a photograph of a face that I had forgotten",
    ),
    (
      late_family(),
      "father's drawknife, and every letter that Ilse sent us, and a photograph of my parents and me",
    ),
    (
      siblings_family(),
      "uncle's drawknife, and every letter that Otto wrote to Ilse, and a photograph of my parents and me",
    ),
  )
  expect thanks(family)
    == "Here is my {finds}. So we began as Weisskauff! Thank you for finding us."
}

test "in every case, the story and the remarks tell of the owner's death just if there was one" {
  set_time_limit(10m)
  family = deal.deal(each(1..=260)).family()
  owner = family.cast.elder
  deaths = if family.life == :late_wedding { 0 } else { 1 }
  expect chapters(family).count(it => it.event.contains("{owner.given}'s death")) == deaths
  expect family.stops.count(stop => leads.remark(family, stop).contains("died")) == deaths
  (woman, man) = if family.life == :siblings_line {
    ("aunt", "uncle")
  } else {
    ("mother", "father")
  }

  expect thanks(family).starts_with("Here is my {if owner.sex == :female { woman } else { man }}'s")
  expect family.cast.spouse.sex != family.cast.get(family.life.parent).sex
}

// Playing Nos. 201, 202 and 203 on the page.
import test_tabs { BrowserTab, css }
import ./playing { Step, allowance, pick_line, pin_line, request, stamp, take_hint, trace_steps }
import ./rules/atlas { Page }
import ./rules/deal
import ./rules/household
import ./sample_saves { open_at, open_with, save_of, save_with_wins }

with test_tabs

const no_201: List<Step> = [
  Step { town: "Skarhaven", year: 1884, line: 9 },
  Step { town: "Dunmarrow", year: 1887, line: 5 },
  Step { town: "Gullwick", year: 1890, line: 4 },
  Step { town: "Abbotsmere", year: 1893, line: 10, other_year: 1892 },
  Step { town: "Thrumley", year: 1894, line: 8 },
  Step { town: "Marisola", year: 1900, line: 1 },
  Step { town: "San Ivaro", year: 1913, line: 4, other_year: 1912, way_on: "Read the letters" },
]

const no_202: List<Step> = [
  Step { town: "Marisola", year: 1883, line: 3 },
  Step { town: "San Ivaro", year: 1887, line: 9 },
  Step { town: "Casteluna", year: 1889, line: 5 },
]

const end_of_203: List<Step> = [
  Step { town: "Gullwick", year: 1891, line: 4 },
  Step { town: "Thrumley", year: 1894, line: 5 },
  Step { town: "Skarhaven", year: 1899, line: 7 },
  Step { town: "Kirkallow", year: 1915, line: 13, way_on: "Read the letters" },
]

fn pin_letter(tab: BrowserTab, position: Int) {
  tab.click(css(".letter:nth-child({position}) button"))
  tab.click("Pin them together")
}

test "No. 201 is won with every seal, whichever year is tried first" {
  set_time_limit(240s)
  (is_wrong_first, left) = each((true, "1 request left"), (false, "3 requests left"))
  tab = open_with(save_of(201))
  trace_steps(tab, no_201, is_wrong_first: is_wrong_first)
  pin_letter(tab, 2)
  tab.click("Return the suitcase")
  expect tab.is_visible("Returned to Felix Shveycarn") and allowance(tab) == left
  expect tab.count(css(".earned")) == 3 and not tab.has_text(css(".ending"), "death")
  expect tab.texts(css(".board li .index-card .kicker"))[1..8] == [
    "Passenger list", "Boardinghouse book", "Passenger list", "Marriage register",
    "Boardinghouse book", "Passenger list", "Marriage register",
  ]
}

test "No. 202 follows the sibling, and its three records and their pages outlast a reload" {
  set_time_limit(180s)
  tab = open_with(save_of(202))
  trace_steps(tab, no_202[..1])
  expect tab.texts(css(".gap, .tally")) == ["Wanted: Marriage register", "7 links to the heir"]
  trace_steps(tab, no_202[1..])
  tab.reload()
  pages: List<Text> = ["Marisola, 1883", "San Ivaro, 1887", "Casteluna, 1889"]
  expect tab.texts(css(".board h3"))[1..] == pages and tab.count(css(".unread")) == 0
  tab.click("Pages")
  expect tab.texts(css(".held button")) == pages
  expect tab.texts(css(".pinned .standing")) == ["head", "husband", "brother"]
  tab.click("Map")
  expect tab.texts(css(".lead p")) == ["Pavel died here. The others sailed abroad when Ada was 33."]
  expect tab.texts(css(".lead .clue")) == ["NDLES"]
  tab.click("Letters")
  expect tab.texts(css("#screen hgroup p"))
    == ["None of them is lying, but only one is the heir. Trace the family first."]
}

test "No. 202's ending has an uncle, the sibling's wedding, and the heir's own parents" {
  set_time_limit(120s)
  tab = open_with(save_with_wins(202, [202]))
  tab.resize(360, 740)
  expect tab.is_visible("Returned to Ruben Youcerits")
  expect tab.texts(css(".thanks p")) == [
    "“Here is my uncle's book of recipes, and every letter that Emil wrote to Ada, and a photograph "
      + "of my parents and me. So we began as Jaukeritz! Thank you for finding us.”",
  ]
  expect tab.texts(css(".event"))[1..4] == [
    "Ada marries Emil in San Ivaro, with Pavel as witness.",
    "All three take rooms at The Silver Thimble.",
    "After Pavel's death, the couple sail to Gullwick.",
  ]
  expect tab.texts(css(".lid text")) == ["Ada, Ruben, Emil", "Pavel", "Jaukeritz"]
  expect tab.has_text(css(".ending"), "from Emil") and not tab.overflows_horizontally(css("html"))
}

test "No. 203's wrong year isn't wasted, and a hint names the true one, but a third year is" {
  set_time_limit(240s)
  tries_a_third = each(false, true)
  tab = open_at(203, 3)
  tab.click("Map")
  expect tab.texts(css(".lead p")) == ["The couple sailed abroad 1 or 2 years later."]
  request(tab, "Gullwick", 1892)
  namesake = try tab.texts(css("td.name")).find_where(name => name.starts_with("Lena Jes"))
  pin_line(tab, namesake + 1)
  expect stamp(tab) == ["Refused"]
  tab.click("Close")
  expect take_hint(tab) == "The page that you need is Gullwick, 1891."
  if tries_a_third { request(tab, "Gullwick", 1893) }
  trace_steps(tab, end_of_203)
  pin_letter(tab, 3)
  tab.click("Return the suitcase")
  expect tab.is_visible("Returned to Nadia Yescovits")
  expect tab.texts(css(".earned .title")).has("No request wasted") == not tries_a_third
}

// A ledger is a table with no way to turn to its later rows, so each page has to fit in its first.
test "no page in any case is longer than the fullest, whose every line a phone can choose" {
  set_time_limit(10m)
  var longest = 0
  for number in 1..=deal.case_count {
    var lines = Map<Page, Int>()
    for home in deal.deal(number).people.households {
      for stop in home.stops {
        lines.get_or_insert(stop.page, 0) += household.party_at(stop.stage).size
      }
    }

    longest = max(longest, lines.values().max() else 0)
  }

  tab = open_with(save_of(256))
  tab.resize(360, 740)
  request(tab, "Abbotsmere", 1885)
  names = tab.texts(css("td.name"))
  expect names.size == longest and not tab.overflows_horizontally(css("html"))
  for i, name in names {
    pick_line(tab, i + 1)
    expect tab.texts(css("dialog h3"))[1] == name
    tab.click("Close")
  }
}
